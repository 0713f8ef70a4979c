// One article in one copy, whose words can be marked by pointer or by keyboard.
import browser
import widgets/list_keys
import ../rules/article { Article, Side }
import ../rules/division { Piece }
import ../rules/exercise { Run }
import ../rules/line_breaks { Line }
import ../rules/marking { Mark }
import ../rules/typeset { Paper }
import ./sheets { Lines }

// Tab stops at one word of the article, and the arrow keys move from there. The upper half of a
// divided word stands for all of it, so the lower half takes clicks but passes on the focus. Only
// the keys ever move the page.
pub view Markable(
  id: HtmlName,
  paper: Paper,
  article: Article,
  side: Side,
  marks: List<Mark>,
  hint: Run? = none,
  on.toggle: Mark,
) {
  var cursor: Size = 0
  live words = article.words(side)

  fn move_cursor(event: KeyEvent) {
    next = cursor_after(event.key, @cursor, paper.lines(article, side)) else return
    event.prevent_default()
    word_at(next).focus()
    bring_into_sight(next)
  }

  fn word_at(position: Size) -> Element {
    document.query_selector_all("#{id} .word:not(.lower-half)")[position]
  }

  // The focus alone leaves a word that the side of the window cuts through where it is.
  fn bring_into_sight(position: Size) {
    word_at(position).scroll_into_view(block: :nearest, inline: :nearest)
  }

  <div
    id={id}
    on.keydown={move_cursor(event)}
    on.keyup={if event.key == "Tab" { bring_into_sight(@cursor) }}
  >
    <Lines paper={paper} article={article} side={side}>
      view piece(piece) {
        (word, is_lower_half) = (piece.word, not piece.begins_word())
        mark = marking.mark_on(word, side)
        position = @words.find(word) else return
        <button
          class="word plain"
          class.upper-half={piece.part is :upper(_)}
          class.lower-half={is_lower_half}
          class.lit={hint is some(run) and run.has(word.place)}
          class.dimmed={hint is some(run) and not run.has(word.place)}
          aria-label={if piece.part is :upper(_) { some(word.text) } else { none }}
          aria-hidden={if is_lower_half { some(true) } else { none }}
          aria-description={hint.map(run => part_in(run, word.place))}
          tabindex={if position == @cursor and not is_lower_half { 0 } else { -1 }}
          aria-pressed={marks.has(mark)}
          on.focus={@cursor = position}
          on.click={
            if is_lower_half { word_at(position).focus(prevent_scroll: true) }
            on.toggle(mark)
          }
        >
          <span>{piece.text()}</span>
        </button>
      }
    </Lines>
  </div>
}

// What the dimming says, for someone who can't see it.
fn part_in(run: Run, place: Size) -> Text {
  if place == run.first { return "The tutor's run begins here" }
  if place == run.last { return "The tutor's run ends here" }
  if run.has(place) { "In the tutor's run" } else { "Dimmed" }
}

// A cursor counts words from the start of the article. This is none if the key goes nowhere.
fn cursor_after(key: Str, cursor: Size, lines: [Line]) -> Size? {
  match key {
    "ArrowUp" => straight_across(cursor, lines, -1)
    "ArrowDown" => straight_across(cursor, lines, 1)
    else => {
      move = try list_keys.move_for(key, :row)
      list_keys.item_after(move, cursor, word_count(lines), :stop, _ => true)
    }
  }
}

// Of the words that begin on the line above or below, the nearest to the middle of this one.
fn straight_across(cursor: Size, lines: [Line], step: Int) -> Size? {
  var row = 0
  while word_count(lines[..=row]) <= cursor { row += 1 }
  from = middles(lines[row])[cursor - word_count(lines[..row])]
  nearest = try middles(try lines.get(row + step)).find_min_by(middle => (middle - from).abs())
  word_count(lines[..row + step]) + nearest
}

fn word_count(lines: [Line]) -> Size { lines.sum(line => line.count(it => it.begins_word())) }

// How many letters along the line the middle of each word that begins on it is.
fn middles(line: [Piece]) -> List<Int> {
  var found = List<Int>(), along = 0
  for piece in line {
    if piece.begins_word() { found.push(along + piece.text().size / 2) }
    along += piece.text().size + 1
  }

  found
}
