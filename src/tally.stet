// The numbers that the report gives for one classroom. Only the packets that it attended count for
// it or against it.
import ./plan { Classroom }
import ./playback { Fate, Playback }
import ./schedule { PacketNumber, Schedule, Stripe }

pub data Tally {
  in_time: List<Int>,  // how many stripes were played, for each packet number that it attended
  late: Int,
  missing: Int,
  repaired: Int,       // how many of the packets that were played had been resent
  gaps: List<Stripe>,  // the stripes that have a late or missing packet
}

// How many stripes' packets with this number met this fate.
pub spec fn stripes_with(fate: Fate, playback: Playback, number: Int) -> Int {
  playback.fates.count(stripe => stripe.get(number) == fate)
}

// How many were played, whether or not they had been resent.
pub spec fn stripes_in_time(playback: Playback, number: Int) -> Int {
  playback.fates.count(stripe => stripe.get(number) is some(:played | :repaired))
}

pub fn Tally.of(room: Classroom, playback: Playback) -> Tally {
  spec numbers = attended(room, playback.schedule, 0, playback.schedule.packets)
  claim result.in_time.size == numbers.size
    and every at, number in numbers { result.in_time[at] == stripes_in_time(playback, number) }

  claim result.late == numbers.sum(number => stripes_with(:late, playback, number))
  claim result.missing == numbers.sum(number => stripes_with(:missing, playback, number))
  claim result.repaired == numbers.sum(number => stripes_with(:repaired, playback, number))
  claim every stripe, fates in playback.fates {
    result.gaps.has(stripe) == any number in numbers { fates[number] is :late | :missing }
  }

  // Each packet counts exactly once, so none that's late can also count as played.
  claim result.in_time.sum() + result.late + result.missing
    == playback.schedule.stripes * result.in_time.size

  watched = attended(room, playback.schedule, 0, playback.schedule.packets)
  proof each_has_one_fate(playback, watched)
  var in_time = List<Int>(), late = 0, missing = 0, repaired = 0
  in_time.reserve(watched.size)
  for number in watched {
    var played = 0
    for fates in playback.fates {
      match fates[number] {
        :played => played += 1
        :repaired => {
          played += 1
          repaired += 1
        }
        :late => late += 1
        :missing => missing += 1
      }
    }

    in_time.push(played)
  }

  stripes = List.filled_by(playback.fates.size, stripe => Stripe(stripe))
  gaps =
    stripes.filter(stripe => watched.any(number => not playback.fates[stripe][number].is_played()))
  Tally { in_time, late, missing, repaired, gaps }
}

// The fewest stripes that were played for any packet number from `first` up to `end`, or none if
// the classroom attended none of those.
pub fn fewest_played(
  room: Classroom,
  playback: Playback,
  first: PacketNumber,
  end: PacketNumber,
) -> Int? {
  require first <= end <= playback.schedule.packets
  claim every number in first..end {
    if room.attends(playback.schedule, number) {
      result is some(fewest) and fewest <= stripes_in_time(playback, number)
    }
  }

  claim if result is some(fewest) {
    any number in first..end {
      room.attends(playback.schedule, number) and fewest == stripes_in_time(playback, number)
    }
  }

  watched = attended(room, playback.schedule, first, end)
  in_time = watched.map(number => playback.stripes_played(number))
  prove every number in first..end {
    if room.attends(playback.schedule, number) { watched.has(number) }
  }

  prove every at, number in watched { in_time[at] == stripes_in_time(playback, number) }
  in_time.min()
}

fn attended(
  room: Classroom,
  schedule: Schedule,
  first: PacketNumber,
  end: PacketNumber,
) -> List<PacketNumber> {
  require first <= end
  claim result == range_list(first, end).filter(number => room.attends(schedule, number))
  claim every number in first..end { result.has(number) == room.attends(schedule, number) } by {
    prove range_list(first, end)[number - first] == number
  }

  List
    .filled_by(end - first, at => PacketNumber(first + at))
    .filter(number => room.attends(schedule, number))
}

proof fn each_has_one_fate(playback: Playback, numbers: [PacketNumber]) {
  require every number in numbers { number < playback.schedule.packets }
  claim numbers.sum(number => stripes_in_time(playback, number))
      + numbers.sum(number => stripes_with(:late, playback, number))
      + numbers.sum(number => stripes_with(:missing, playback, number))
    == playback.schedule.stripes * numbers.size

  if numbers.last() is some(last) { each_has_one_fate(playback, numbers[..numbers.size - 1]) }
}
