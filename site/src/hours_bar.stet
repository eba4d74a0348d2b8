// The result as one bar of hours. The winners' labels step down toward it from above and the
// losers' step away below, so that no two collide, however narrow their blocks are.
import ../../src/report { Report }
import ./bar_layout { BarLayout, Block, Thread }
import ./layout { TeamLabel }
import ./terms_parts { MarkBadge, Number, color_class }
import ./wording

const label_height = 1.75  // in rem, as in hours_bar.css

pub view HoursBar(report: Report) {
  live bar = bar_layout.lay_out(report)
  live threads = @bar.threads()
  var pointed: Int? = none
  live lit = related_to(@pointed, @threads)

  <figure class.pointing={@pointed is not none} on.pointerleave={@pointed = none}>
    <ol class="labels above" aria-label="Aboard">
      for row, block in @bar.aboard key block.number() {
        <li class={color_class(block.standing.change)} class.lit={@lit.has(block.number())}>
          <span
            class="pole"
            style.left="{block.middle()}%"
            style.top="{(F64(row) + 0.5) * label_height}rem"
          ></span>
          <Label block={block} style.margin-left="{block.middle()}%" pointed={edit @pointed}/>
        </li>
      }
    </ol>
    <div class="bar">
      for block in @bar.aboard + @bar.behind key block.number() {
        <Segment
          block={block}
          class.lit={@lit.has(block.number())}
          on.pointerenter={@pointed = block.number()}
        />
      }
      <Limit bar={@bar} hours={report.settings.hours}/>
    </div>
    <div class="under">
      <div class="threads" class.none={@threads.is_empty()}>
        for thread in @threads key (thread.dependent.number(), thread.prerequisite.number()) {
          <Arc thread={thread} class.lit={@pointed is some(number) and is_on(thread, number)}/>
        }
      </div>
      <ol class="labels below" aria-label="Left behind">
        for row, block in @bar.behind key block.number() {
          <li class={color_class(block.standing.change)} class.lit={@lit.has(block.number())}>
            <span
              class="pole"
              style.left="{block.middle()}%"
              style.bottom="{(F64(@bar.behind.size - row) - 0.5) * label_height}rem"
            ></span>
            <Label
              block={block}
              style.margin-right="{100.0 - block.middle()}%"
              pointed={edit @pointed}
            />
          </li>
        }
      </ol>
    </div>
    <Key report={report} is_squeezed={@bar.is_squeezed}/>
  </figure>
}

fn is_on(thread: Thread, number: Int) -> Bool {
  thread.dependent.number() == number or thread.prerequisite.number() == number
}

// The change that has the pointer or the focus, and those that a thread joins to it.
fn related_to(pointed: Int?, threads: [Thread]) -> List<Int> {
  number = pointed else return []
  var numbers: List<Int> = [number]
  for thread in threads {
    if is_on(thread, number) {
      numbers.extend([thread.dependent.number(), thread.prerequisite.number()])
    }
  }

  numbers
}

view Label(block: Block, edit pointed: Int?, ...div) {
  live standing = block.standing

  <div
    class="label"
    tabindex="0"
    on.pointerenter={@pointed = block.number()}
    on.focus={@pointed = block.number()}
    on.blur={@pointed = none}
    ...
  >
    <Number listed={@standing.change}/>
    <span class="title">{@standing.change.title}</span>
    <MarkBadge mark={@standing.mark}/>
    <span class="note">
      match @standing.verdict {
        :aboard => "{wording.credits(@standing.credits)}"
        :short(shortfall) => "{wording.credits(shortfall.credits)} short"
        :pulled => {}
        :needs_pulled(_) => "needs a pulled change"
        :too_big | :no_room(_, _) => "can't fit"
      }
    </span>
  </div>
}

view Segment(block: Block, ...div) {
  <div
    class="block {color_class(block.standing.change)}"
    class.lost={block.standing.verdict is not :aboard}
    style.left="{block.start}%"
    style.width="{block.width}%"
    aria-hidden="true"
    ...
  >
    <span>"{block.standing.change.hours} h"</span>
  </div>
}

// The spare hours, and the line at which the engineer's hours end.
view Limit(bar: BarLayout, hours: Int) {
  if bar.spare_hours > 0 {
    <div class="spare" style.left="{bar.limit - bar.spare_width}%" style.width="{bar.spare_width}%">
      <span>"{bar.spare_hours} h"</span>
    </div>
  }
  <p class="limit" style.left="{bar.limit}%">
    <strong>{wording.hours(hours)}</strong>
    <span class="wide-only">
      " to verify in"
      if bar.spare_hours > 0 { ", with {bar.spare_hours.with_commas()} to spare" }
    </span>
  </p>
}

// A longer thread hangs lower, so that it passes under the shorter ones.
view Arc(thread: Thread, ...div) {
  live from = thread.dependent.middle()
  live to = thread.prerequisite.middle()
  live span = (@from - @to).abs()

  <div
    class="thread {color_class(thread.dependent.standing.change)}"
    class.lost={thread.dependent.standing.verdict is not :aboard}
    class.leftward={@to < @from}
    style.left="{min(@from, @to)}%"
    style.width="{@span}%"
    style.height="{10.0 + 9.0 * @span.sqrt()}%"
    role="img"
    aria-label="{thread.dependent.standing.change.title} needs {thread.prerequisite.standing.change.title}"
    ...
  ></div>
}

view Key(report: Report, is_squeezed: Bool) {
  live authors = report.standings.map(it => it.change.team)

  <figcaption>
    <p>
      "Written by"
      for bill in report.bills key bill.team.id {
        if @authors.has(bill.team) { <TeamLabel team={bill.team}/> }
      }
      if @authors.has(none) { <span class="team-label no-team">"No one team"</span> }
    </p>
    <p>
      "Each block is as wide as its hours"
      if is_squeezed { ", though those past the line are drawn at a smaller scale" }
      ". A thread points from a change to one that it needs."
    </p>
  </figcaption>
}
