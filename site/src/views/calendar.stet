// The months, and the drag that proposes a swap across them.
import browser
import icons { Icon }
import extra/sortable/dragging
import ../rules/days { Night }
import ../state/proposing
import ../state/saved
import ../state/showing
import ../words/dates
import ./day_card { DayCard }
import ./legend { Legend }
import ./month { Month }

pub view Calendar() {
  var chosen: Night? = none

  // A drag that ends on its first night is followed by a click there.
  var has_dragged = false

  live drag = dragging.drag<Night>(
    on.lift: lift(value),
    on.follow: follow(),
    on.drop: proposing.finish_drag(),
    on.cancel: proposing.cancel_drag(),
  )

  fn press(night: Night, handle: EventHandle) {
    @has_dragged = false
    @drag.begin(night, handle)
  }

  fn choose(night: Night) {
    if @has_dragged { return }
    showing.go_to(night)
    @chosen = night
  }

  // A quick pointer may be several nights along by its first move.
  fn lift(first: Night) {
    @has_dragged = true
    proposing.start_drag(first)
    follow()
  }

  fn follow() {
    if night_at(@drag.pointer) is some(night) { proposing.drag_to(night) }
  }

  task close_card_when_cursor_leaves {
    restart on showing.cursor

    if @chosen != showing.cursor { @chosen = none }
  }

  task cancel_on_escape {
    run while @drag.is_lifted

    await Window.wait_for_key("Escape")
    proposing.cancel_drag()
    @drag.stop()
  }

  <div class="calendar paper">
    <Instructions/>
    <Legend/>
    <div
      class="months"
      on.keydown={
        @has_dragged = false
        move_cursor(event)
      }
      on.touchmove={if @drag.is_lifted { event.prevent_default() }}
    >
      for number in 1..=12 {
        if showing.screen == :month and number != showing.month { continue }
        <Month
          month={number}
          is_large={showing.screen == :month}
          on.press={press(value.0, value.1)}
          on.choose={choose(value)}
        />
      }
    </div>
    if @chosen is some(night) and night == showing.cursor {
      <DayCard key={night} night={night} on.close={@chosen = none}/>
    }
    if proposing.stroke is some(stroke) {
      nights = dates.nights(stroke.span.size())
      if stroke.to is some(home) {
        <p class="drag-count home-{home.name}" role="status">
          "{nights} with {saved.parents.name(home)}"
        </p>
      } else {
        <p class="drag-count taking-back" role="status">"Take back {nights}"</p>
      }
    }
  </div>
}

fn move_cursor(key: KeyEvent) {
  if key.alt or key.ctrl or key.meta { return }
  step = match key.key {
    "ArrowLeft" => -1
    "ArrowRight" => 1
    "ArrowUp" => -7
    "ArrowDown" => 7
    else => return
  }

  key.prevent_default()
  showing.go_to(showing.cursor + step)
  Window.focus("night-{showing.cursor}")
}

fn night_at(point: dragging.Point) -> Night? {
  day = try (try document.element_from_point(point.x, point.y)).closest(".day")
  Night.of(try (try day.id.strip_prefix("night-")).to_int())
}

view Instructions() {
  <div class="how row screen-only">
    <p>
      <Icon name={icons.pointer}/>
      <span class="by-mouse">
        "Drag across nights to propose a swap, or click one for details."
      </span>
      <span class="by-touch">"Hold a night, then drag to propose a swap."</span>
    </p>
    if saved.agreement.children.size > 1 or proposing.has_gone {
      <div class="segmented" role="group" aria-label="Whose nights a drag moves">
        <ChildChoice id={none} label="All children"/>
        for child in saved.agreement.children { <ChildChoice id={child.id} label={child.name}/> }
      </div>
    }
  </div>
}

view ChildChoice(id: Int?, label: Str) {
  <button
    class="small"
    aria-pressed={proposing.choice.only() == id and not proposing.has_gone}
    on.click={proposing.choose(id)}
  >
    {label}
  </button>
}
