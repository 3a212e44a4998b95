// The whole book at a glance, with a small drawing of each gathering.
import ./desk
import ./diagram { LeafLine, Shape, view_box, width_of }
import ./gatherings { Gathering }

const small = Shape { leaf_gap: 7.0, fold_gap: 3.0, tip: 2.0, inner_fold: 19.0 }

pub view Overview(on.choose) {
  <div
    class="overview"
    role="group"
    aria-label="Gatherings"
    dir={if desk.is_right_to_left { "rtl" } else { "ltr" }}
  >
    for gathering in desk.checked.gatherings key gathering.number {
      cases = cases_in(gathering)
      label = "Gathering {gathering.number}: {cases.size.with_noun("case", "cases")} to judge"
      <button
        class="plain"
        aria-label={label}
        data-tip={label}
        aria-current={cases.has(desk.current_position)}
        disabled={cases.is_empty()}
        on.click={
          desk.go_to(next_of(cases))
          on.choose()
        }
      >
        <svg
          viewBox={view_box(gathering, small)}
          width={width_of(gathering, small)}
          aria-hidden="true"
        >
          for at in 0..gathering.slots.size {
            <LeafLine gathering={gathering} at={at} shape={small}/>
          }
        </svg>
        "{gathering.number}"
      </button>
    }
  </div>
}

fn cases_in(gathering: Gathering) -> List<Int> { desk.marks.cases_on(gathering.slots) }

// Pressing a gathering again goes round its cases.
fn next_of(cases: [Int]) -> Int {
  if not cases.has(desk.current_position) { return cases[0] }
  cases.first_where(case => case > desk.current_position) else cases[0]
}
