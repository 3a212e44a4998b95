// The list of cases that are waiting, and under it the judgments that have been made.
import icons
import ./desk
import ./icon_button { IconButton }
import ./manuscript { Judgment }
import ./wording

pub view Queue() {
  <aside class="queue" tabindex="-1">
    if not desk.queue.is_empty() {
      <h2>"To judge"</h2>
      <ol class="cases">
        for at, case in desk.queue key case.first {
          <li>
            <button
              class="plain entry tone-{wording.tone_of(case).name}"
              id="case-{at}"
              aria-current={at == desk.current_position}
              on.click={desk.go_to(at)}
            >
              <strong>{wording.label_of(case)}</strong>
              <small>{wording.subject_of(desk.checked.book.paired, case)}</small>
            </button>
          </li>
        }
      </ol>
    }
    if not desk.checked.in_force.is_empty() {
      <h2>"Judged"</h2>
      <ol class="judged">
        for at, judgment in desk.checked.in_force key at {
          <Judged judgment={judgment} on.reopen={desk.reopen(at)}/>
        }
      </ol>
    }
  </aside>
}

view Judged(judgment: Judgment, on.reopen) {
  (heading, subject) = wording.describe_ruling(desk.checked.book.paired, judgment.ruling)

  <li class="entry tone-{wording.tone_of_ruling(judgment.ruling).name}">
    <strong>{heading}</strong>
    <small>{subject}</small>
    if not judgment.note.is_empty() { <q dir="auto">{judgment.note}</q> }
    <IconButton
      icon={icons.rotate_ccw}
      label="Reopen: {subject}"
      tip="Reopen"
      on.click={on.reopen()}
    />
  </li>
}
