// Reads a whole log, and puts its messages in the order that the desk handled them.
import ./lines
import ./messages { Message, Ruling, are_in_order }

pub data Mistake { line_number: Int, reason: Text }
pub data BadLog { mistakes: List<Mistake> }

data Entry { line_number: Int, message: Message }

// One bad line spoils the log, since it could be the withdrawal that stops a deal.
pub fn parse(text: [u8]) -> List<Message> {
  claim if succeeds {
    are_in_order(result) and result.all_distinct(message => message.envelope.id)
  }

  claim if succeeds {
    result.size == text.parts('\n').count(line => not line.trim().is_empty())
  }

  var entries = List<Entry>(), mistakes = List<Mistake>(), line_number = 0
  for line in text.split('\n') {
    invariant entries.size
        + mistakes.size
        + _rest.remaining().count(each => not each.trim().is_empty())
      == text.parts('\n').count(each => not each.trim().is_empty())

    line_number += 1
    if line.trim().is_empty() { continue }
    message = lines.parse(line) catch e {
      mistakes.push(Mistake { line_number, reason: e.reason })
      continue
    }

    entries.push(Entry { line_number, message })
  }

  entries.sort_by(entry => (entry.message.desk_time(), Int(entry.message.kind())))

  // A reference to a line that couldn't be read would look like a second mistake.
  if mistakes.is_empty() { mistakes = mistakes_in_ids(entries) }
  if not mistakes.is_empty() {
    fail BadLog { mistakes: mistakes.sorted_by(mistake => mistake.line_number) }
  }

  var in_order = List<Message>()
  for entry in take entries { in_order.push(take entry.message) }
  in_order
}

fn mistakes_in_ids(entries: [Entry]) -> List<Mistake> {
  claim if result.is_empty() { entries.all_distinct(entry => entry.message.envelope.id) }

  var earlier = Map<Text, Size>(), mistakes = List<Mistake>()
  for at, entry in entries {
    // Every id so far is filed, so a repeat can't go unnoticed.
    invariant every each in entries[..at] { earlier.has(each.message.envelope.id) }

    // So the ids so far are distinct, unless a mistake has been found.
    invariant if mistakes.is_empty() {
      entries[..at].all_distinct(each => each.message.envelope.id)
    }

    line_number = entry.line_number
    if entry.message.refers_to() is some(target)
        and not (earlier.get(target) is some(other) and states_charges(entries[other].message)) {
      reason = "it refers to \"{target}\", which isn't an earlier offer or amendment"
      mistakes.push(Mistake { line_number, reason })
    }

    if entry.message.replaces() is some(target) and not is_offer(target, entries, earlier) {
      reason = "it replaces \"{target}\", which isn't an earlier offer"
      mistakes.push(Mistake { line_number, reason })
    }

    if entry.message.body is :ruling(ruling)
        and mistake_in_ruling(ruling, entries, earlier) is some(reason) {
      mistakes.push(Mistake { line_number, reason })
    }

    id = entry.message.envelope.id
    if earlier.get(id) is some(other) {
      reason = "the id \"{id}\" is also on line {entries[other].line_number}"
      mistakes.push(Mistake { line_number, reason })
    } else {
      earlier[id] = at
    }
  }

  mistakes
}

// `earlier` has the positions of the entries before the ruling, by their ids.
fn mistake_in_ruling(ruling: Ruling, entries: [Entry], earlier: Map<Text, Size>) -> Text? {
  if not earlier.has(ruling.on) {
    return "it's on \"{ruling.on}\", which isn't an earlier message"
  }

  :meant(ids) = ruling.decision else return none
  for id in ids {
    if not is_offer(id, entries, earlier) {
      return "it names \"{id}\", which isn't an earlier offer"
    }
  }

  none
}

fn is_offer(id: Str, entries: [Entry], earlier: Map<Text, Size>) -> Bool {
  earlier.get(id) is some(at) and entries[at].message.kind() is :offer
}

fn states_charges(message: Message) -> Bool { message.kind() is :offer | :amendment }
