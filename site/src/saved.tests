import ./journal { Line }
import ./rules/fixtures { august, reason }
import ./rules/seasons { Move, entry_for, opening }
import ./sample

test "the sample season reads back as it was written" {
  written = Saved { entries: sample.season() }
  expect read(json.encode(written)) == written
}

test "a book whose weights have been tampered with isn't read" {
  text = json.encode(Saved { entries: sample.season() })
  expect read(text.replace(`"loss":13600`, `"loss":13599`)) is none
}

test "a book from before struck lines were kept still opens" {
  text = `{"entries":[{"grower":{"name":"Ayşe","village":"","certificate":""}}],"is_sample":false,"edition":3}`
  expect read(text) is some(found) and found.entries.size == 1 and found.struck.is_empty()
}

test "struck lines are all shown, whatever places an edited backup gives them" (
  first: Size,
  second: Size,
) {
  var kept = Saved { entries: opening() }
  for _ in 0..2 { expect kept.strike_last(copy kept.entries, reason()) }
  (kept.struck[0].place, kept.struck[1].place) = (first, second)
  expect kept.strike_last(copy kept.entries, reason())
  shown = journal.lines(kept.open(), kept.struck, :point)
  expect shown.map(line => line.number) == List.filled_by(opening().size, at => at + 1)
  expect shown.count(line => line.struck_out is not none) == 3
}

type Change = write(Move) | strike(has_reason: Bool)

fn plain_lines(kept: Saved) -> List<Line> { journal.lines(kept.open(), [], :point) }

// The model is a page that's only ever added to, or marked. `standing` has its unmarked lines.
test "the journal matches a model, however entries are written and struck out" (
  changes: List<Change>,
) {
  var kept = Saved { entries: opening() }
  var page = plain_lines(kept), standing = List.filled_by(page.size, at => at)
  for change in changes {
    before = kept.open()
    match change {
      :write(move) => {
        entry = entry_for(before, move) else continue
        kept.entries = (Book.replay(kept.entries + [entry]) catch _ { continue }).entries
        standing.push(page.size)
        page.push(Line { ..plain_lines(kept)[kept.entries.size - 1], number: page.size + 1 })
      }
      :strike(has_reason) => {
        given = Reason { date: august(30), text: if has_reason { "A slip" } else { "" } }
        is_struck = kept.strike_last(before.entries, given) catch _ { false }
        expect is_struck or not has_reason or standing.is_empty()
        if not is_struck { continue }
        at = standing.pop() else panic("an entry stood")
        page[at].text = journal.latest(before, :point)
        page[at].struck_out = given
        after = kept.open()
        expect has_reason
          or after.ledger.stock_of(after.held()) >= before.ledger.stock_of(before.held())
      }
    }
  }

  reopened = read(json.encode(kept)) else panic("a saved book reads back")
  expect journal.lines(reopened.open(), reopened.struck, :point)
    == List.filled_by(page.size, at => as_it_reads_now(page[at], standing.find(at), kept))
}

// A line that stands follows its grower's or buyer's name.
fn as_it_reads_now(line: Line, entry: Size?, kept: Saved) -> Line {
  Line { ..line, text: plain_lines(kept)[entry else return line].text }
}

expect read(`{}`) is none
expect read("apricots") is none
