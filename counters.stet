// A counter for each process. Stamps and cuts are both made of these.

import json { Json }
import ./definitions/printed_text { count_among, is_entry, is_one_line, read_count }
import ./names { printed }
import ./proofs/printing_lemmas { entries_read_back, joins_entries }

pub type Count = Int where it >= 0

// How the first of two things is placed relative to the second.
pub type Order = before | after | same | concurrent

// Zeros aren't stored, so `==` can't tell a process that's at 0 from one that was never mentioned.
pub type Counters { pub readonly counts: Map<Text, Count> }
  claim every _, count in @counts { count > 0 }

pub fn Counters.zero() -> Counters {
  claim every process: Text { result.get(process) == 0 }

  Counters { counts: Map() }
}

// A process that's left out is at 0. If one is listed twice, its last count is used.
pub fn Counters.of(pairs: [(Str, Count)]) -> Counters {
  claim never panics
  claim every process: Text { result.get(process) == last_count(pairs, process) }

  var counters = Counters.zero()
  for (process, count) in pairs { counters.set(process, count) }
  counters
}

spec fn last_count(pairs: [(Str, Count)], process: Text) -> Int {
  (name, count) = pairs.last() else return 0
  if name == process { count } else { last_count(pairs[..pairs.size - 1], process) }
}

pub fn Counters.get(self, process: Str) -> Count { @counts.get(process) else 0 }

pub fn Counters.set(edit self, process: Str, count: Count) {
  claim every other: Text {
    @get(other) == if other == process { count } else { (old self).get(other) }
  }

  if count == 0 { _ = @counts.swap_remove(process) } else { @counts[process] = count }
}

// Raises each counter to the other's, where that's higher.
pub fn Counters.merge(edit self, other: Counters) {
  claim every process: Text {
    @get(process) == max((old self).get(process), other.get(process))
  }

  for process, count in other.counts {
    if count > @get(process) { @counts[process] = count }
  }
}

// Whether no counter is higher than the other's.
pub fn Counters.is_within(self, other: Counters) -> Bool {
  claim result == at_most(self, other)

  @counts.all((process, count) => count <= other.get(process))
}

// For two stamps from one run, this is the causal order of their events.
pub fn Counters.compare(self, other: Counters) -> Order {
  claim never panics
  claim (result is :before | :same) == at_most(self, other)
  claim (result is :after | :same) == at_most(other, self)

  match (@is_within(other), other.is_within(self)) {
    (true, true) => :same
    (true, false) => :before
    (false, true) => :after
    (false, false) => :concurrent
  }
}

// The processes whose counters aren't the same as the other's, sorted by name.
internal fn Counters.differences(self, other: Counters) -> List<Text> {
  claim every process: Text { result.has(process) == (@get(process) != other.get(process)) }

  var both = copy self
  both.merge(other)
  both.counts.keys().filter(process => @get(process) != other.get(process)).sorted()
}

pub spec fn at_most(low: Counters, high: Counters) -> Bool {
  every process: Text { low.get(process) <= high.get(process) }
}

// The names are sorted, so that equal counters print alike, as in {alice: 2, bob: 1}.
pub Counters is Shown {
  fn text(self) -> Text {
    claim is_one_line(result)
    claim every process: Text { read_count(result, process) == some(@get(process)) }

    processes = @counts.keys().sorted()
    entries = processes.map(process => entry(process, @get(process)))
    proof joins_entries(entries)
    prove every process: Text {
      count_among(entries.join(", "), process) == some(@get(process))
    } by {
      entries_read_back(entries, processes, name => @get(name), process)
    }

    "\{{entries.join(", ")}}"
  }
}

fn entry(process: Str, count: Count) -> Text {
  claim is_one_line(result) and is_entry(result, process, count)

  "{printed(process)}: {count}"
}

// In JSON it's an object such as {"alice":2,"bob":1}. A 0 is read as if it had been left out.
pub Counters is Json

pub Counters is StandIn {
  fn stand_in(self) -> Map<Text, Count> {
    claim every process: Text { (result.get(process) else 0) == @get(process) }

    copy @counts
  }

  fn from_stand_in(take counts: Map<Text, Count>) -> Counters? {
    claim result is some(counters)
      and every process: Text { counters.get(process) == ((old counts).get(process) else 0) }

    counts.retain((_, count) => count > 0)
    Counters { counts }
  }
}
