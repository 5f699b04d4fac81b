// When each packet of a lecture is sent, and when it's due on screen.
//
// Every time in this program is a Duration since the start of the lecture.

// Stripes and packets are both numbered from 0. The packets that share a number, one from each
// stripe, carry the same moment of the lecture.
pub type Stripe = Size
pub type PacketNumber = Size

pub const packet_interval = 100ms

pub data Schedule {
  stripes: Size,
  packets: Size,  // in each stripe
  playback_delay: Duration,
}

pub fn sent_at(number: PacketNumber) -> Duration { packet_interval * number }

pub fn Schedule.length(self) -> Duration { sent_at(@packets) }

// How many packets of a stripe are sent before this time.
pub fn Schedule.sent_before(self, time: Duration) -> Size {
  claim result <= @packets
  claim every number in 0..@packets { (number < result) == (number * 100_000 < time.micros()) }

  time.micros().ceil_div(packet_interval.micros()).clamp(0, @packets)
}

// The last time at which a packet can arrive and still be played.
pub fn Schedule.deadline(self, number: PacketNumber) -> Duration {
  // A Duration stops growing at about 36,000 years.
  spec exact_micros = number * 100_000 + @playback_delay.micros()
  claim if @playback_delay >= 0s and exact_micros <= 1 << 60 { result.micros() == exact_micros }

  sent_at(number) + @playback_delay
}

expect Schedule { stripes: 2, packets: 50, playback_delay: 1s }.deadline(25) == 3.5s
