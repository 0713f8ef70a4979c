// One article in one copy, whose words can be marked by pointer or by keyboard.
import widgets/list_keys
import ../rules/article { Article, Side, Word }
import ../rules/exercise { Run }
import ../rules/marking { Mark }
import ../rules/typeset { Line, Paper }
import ./sheets { Lines }

// Tab stops at one word of the article, and the arrow keys move from there.
pub view Markable(
  id: HtmlName,
  paper: Paper,
  article: Article,
  side: Side,
  marks: List<Mark>,
  hint: Run? = none,
  on.toggle: Mark,
) {
  var cursor: Size = 0
  live words = article.words(side)

  fn move_cursor(event: KeyEvent) {
    next = cursor_after(event.key, @cursor, paper.lines(article, side)) else return
    event.prevent_default()
    Window.focus_match("#{id} .word", next)
  }

  <div id={id} on.keydown={move_cursor(event)}>
    <Lines paper={paper} article={article} side={side}>
      view word(word) {
        mark = marking.mark_on(word, side)
        position = @words.find(word) else return
        <button
          class="word plain"
          class.lit={hint is some(run) and run.has(word.place)}
          class.dimmed={hint is some(run) and not run.has(word.place)}
          aria-description={hint.map(run => part_in(run, word.place))}
          tabindex={if position == @cursor { 0 } else { -1 }}
          aria-pressed={marks.has(mark)}
          on.focus={@cursor = position}
          on.click={on.toggle(mark)}
        >
          <span>{word.text}</span>
        </button>
      }
    </Lines>
  </div>
}

// What the dimming says, for someone who can't see it.
fn part_in(run: Run, place: Size) -> Text {
  if place == run.first { return "The tutor's run begins here" }
  if place == run.last { return "The tutor's run ends here" }
  if run.has(place) { "In the tutor's run" } else { "Dimmed" }
}

// A cursor counts words from the start of the article. This is none if the key goes nowhere.
fn cursor_after(key: Str, cursor: Size, lines: [Line]) -> Size? {
  match key {
    "ArrowUp" => straight_across(cursor, lines, -1)
    "ArrowDown" => straight_across(cursor, lines, 1)
    else => {
      move = try list_keys.move_for(key, :row)
      list_keys.item_after(move, cursor, word_count(lines), :stop, _ => true)
    }
  }
}

// The word in the line above or below that's nearest to the middle of this one.
fn straight_across(cursor: Size, lines: [Line], step: Int) -> Size? {
  var row = 0
  while word_count(lines[..=row]) <= cursor { row += 1 }
  from = middles(lines[row])[cursor - word_count(lines[..row])]
  nearest = try middles(try lines.get(row + step)).find_min_by(middle => (middle - from).abs())
  word_count(lines[..row + step]) + nearest
}

fn word_count(lines: [Line]) -> Size { lines.sum(line => line.size) }

// How many letters along the line the middle of each word is.
fn middles(line: [Word]) -> List<Int> {
  List.filled_by(line.size, i => line[..i].sum(word => word.text.size + 1) + line[i].text.size / 2)
}
