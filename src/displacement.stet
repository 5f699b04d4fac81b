// What nodes remember when a stronger center takes a weaker one's place.
//
// In one displacement, a *seeker* asks a full *parent* for a place, and gets that of a *weaker*
// center. Each of the three keeps one record.
//
// 1. The parent gives up the place, and logs a `Displacement` (`Relay.displace`). Its advert tells
//    the seeker that a place is `owed` to the weaker center, which it describes as a `Displaced`.
//    Its `:displace` tells the weaker center who took the place. Either can be lost or overtaken,
//    so its later messages repeat them from the log (`Relay.advert` and `Relay.dismissal`).
// 2. The seeker hears what it owes, and sets a free place aside as a `KeptPlace`
//    (`Relay.keep_place`). If it had given up on an answer, it asks again (`Uplink.hear_advert`).
// 3. The weaker center notes the seeker as its `Displacer`, and asks it for a place
//    (`Uplink.hear_displace`). It goes on asking if the seeker is cut off (`Uplink.hear_turn_away`)
//    or doesn't answer (`Uplink.tick`).
// 4. The seeker gives it the kept place (`Relay.answer`).
//
// A center that's stronger than the weaker one can take the kept place before step 4. That's a new
// displacement, with the seeker as its parent. The weaker center isn't a child there, so it's only
// told when it comes for the place.
//
// Each record is dropped at the first beat after `Timing.keeping_limit`.
import ./protocol { Displaced, NodeId, Timing }

// The parent's record. `is_told` is whether the displaced center has been sent the news.
pub data Displacement { center: Displaced, by: NodeId, at: Duration, is_told: Bool }

// The seeker's record: a place that it keeps for the center that it displaced.
pub data KeptPlace { center: Displaced, since: Duration }

// The weaker center's record: who has just displaced it, and may be keeping a place for it.
pub data Displacer { id: NodeId, since: Duration, silent_since: Duration }

// A parent's recent displacements, oldest first.
pub type Displacements { pub readonly recent: List<Displacement> = [] }

pub fn Displacements.new() -> Displacements { Displacements {} }

pub fn Displacements.add(edit self, displacement: Displacement) { @recent.push(displacement) }

// The seeker that last took this center's place.
pub fn Displacements.taker_from(self, id: NodeId) -> NodeId? {
  @recent.last_where(entry => entry.center.id == id)?.by
}

// The center whose place this seeker last took.
pub fn Displacements.owed_by(self, id: NodeId) -> Displaced? {
  @recent.last_where(entry => entry.by == id)?.center
}

// Finds a displacement that this center has yet to be told of.
pub fn Displacements.find_untold(self, id: NodeId) -> Size? {
  @recent.find_where(entry => entry.center.id == id and not entry.is_told)
}

pub fn Displacements.mark_told(edit self, at: Size) { @recent[at].is_told = true }

pub fn Displacements.drop_expired(edit self, timing: Timing, now: Duration) {
  @recent.retain(entry => now - entry.at <= timing.keeping_limit())
}
