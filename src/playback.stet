// A classroom's record of which packets came in time to be played.
import ./protocol { Route }
import ./schedule { PacketNumber, Schedule, Stripe }

// A packet that's repaired is played too, but its first copy had been resent.
pub type Fate = missing | played | repaired | late

pub fn Fate.is_played(self) -> Bool { self is :played | :repaired }

pub type Playback {
  pub readonly schedule: Schedule,
  pub readonly fates: List<List<Fate>>,  // by stripe, and then by packet number
}
  claim @fates.size == @schedule.stripes
    and every stripe in @fates { stripe.size == @schedule.packets }

pub fn Playback.new(schedule: Schedule) -> Playback {
  claim result.schedule == schedule
  claim every stripe in result.fates {
    every fate in stripe { fate == :missing }
  }

  Playback {
    schedule,
    fates: List.filled(schedule.stripes, List.filled(schedule.packets, Fate.missing)),
  }
}

// Records a packet's arrival, and returns whether this is its first copy.
pub fn Playback.receive(
  edit self,
  stripe: Stripe,
  number: PacketNumber,
  route: Route,
  now: Duration,
) -> Bool {
  require stripe < @fates.size and number < @fates[stripe].size
  claim result == (old @fates[stripe][number] == :missing)

  // The first copy settles a packet's fate, and no other packet's.
  claim if result {
    in_time = if route == :live { Fate.played } else { :repaired }
    @fates[stripe][number] == if now <= @schedule.deadline(number) { in_time } else { :late }
  }

  claim if not result { @fates == old @fates }
  claim @schedule == old @schedule and @fates.size == old @fates.size
  claim every s in 0..@fates.size {
    @fates[s].size == (old @fates)[s].size and every n in 0..@fates[s].size {
      if s != stripe or n != number { @fates[s][n] == (old @fates)[s][n] }
    }
  }

  if @fates[stripe][number] != :missing { return false }
  @fates[stripe][number] = match route {
    _ if now > @schedule.deadline(number) => :late
    :live => :played
    :resent | :resent_above => :repaired
  }

  true
}

// Whether a packet is here, and its deadline hasn't passed.
pub fn Playback.can_resend(self, stripe: Stripe, number: PacketNumber, now: Duration) -> Bool {
  @fates[stripe][number] != :missing and now <= @schedule.deadline(number)
}

// How many stripes of one moment of the lecture came in time.
pub fn Playback.stripes_played(self, number: PacketNumber) -> Int {
  @fates.count(stripe => stripe[number].is_played())
}
