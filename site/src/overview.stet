// The whole book at a glance, with a small drawing of each gathering.
import ./desk
import ./diagram { LeafLine, Shape, view_box, width_of }
import ./gatherings { Gathering }

const small = Shape { leaf_gap: 7.0, fold_gap: 3.0, tip: 2.0, inner_fold: 19.0 }

// What each drawing takes besides its own width, for its number and its margins.
const number_width = 30.0
const leading_room = 150.0

fn room_for(gathering: Gathering) -> F64 { width_of(gathering, small) + number_width }

pub view Overview(on.choose) {
  live gatherings = desk.checked.gatherings
  live current = @gatherings.find_where(it => cases_in(it).has(desk.current_position))

  // In a thick book the row scrolls to keep up with the queue, without moving the rest of the page.
  task follow_queue {
    restart on @current

    earlier = @gatherings[..@current else return]
    distance = (earlier.sum(it => room_for(it)) - leading_room).to_int_clamped(0, 1_000_000)
    Window.scroll("overview", if desk.is_right_to_left { -distance } else { distance }, 0)
  }

  <div
    id="overview"
    class="overview"
    role="group"
    aria-label="Gatherings"
    dir={if desk.is_right_to_left { "rtl" } else { "ltr" }}
  >
    for gathering in @gatherings key gathering.number {
      cases = cases_in(gathering)
      label = "Gathering {gathering.number}: {cases.size.with_noun("case", "cases")} to judge"
      <button
        class="plain"
        style.width="{room_for(gathering)}px"
        aria-label={label}
        data-tip={label}
        aria-current={cases.has(desk.current_position)}
        disabled={cases.is_empty()}
        on.click={
          desk.go_to(next_of(cases))
          on.choose()
        }
      >
        <svg
          viewBox={view_box(gathering, small)}
          width={width_of(gathering, small)}
          aria-hidden="true"
        >
          for at in 0..gathering.slots.size {
            <LeafLine gathering={gathering} at={at} shape={small}/>
          }
        </svg>
        "{gathering.number}"
      </button>
    }
  </div>
}

fn cases_in(gathering: Gathering) -> List<Int> { desk.highlights.cases_on(gathering.slots) }

// Pressing a gathering again goes round its cases.
fn next_of(cases: [Int]) -> Int {
  if not cases.has(desk.current_position) { return cases[0] }
  cases.first_where(case => case > desk.current_position) else cases[0]
}
