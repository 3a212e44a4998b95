// The keyboard's commands, and the dialog that explains the page.
import widgets/dialog
import widgets/shortcuts { Command }
import ./desk

pub type Action = agree | next | previous | undo | redo | help

const case_commands: List<Command<Action>> = [
  Command { id: Action.agree, label: "Agree with the proposal", keys: "y" },
  Command { id: Action.next, label: "Next case", keys: "j" },
  Command { id: Action.previous, label: "Previous case", keys: "k" },
]

pub const page_commands: List<Command<Action>> = [
  Command { id: Action.undo, label: "Undo", keys: "mod+z" },
  Command { id: Action.redo, label: "Redo", keys: "mod+shift+z" },
  Command { id: Action.help, label: "How it works", keys: "?" },
]

pub const all_commands = case_commands + page_commands

var is_open = false

pub fn run(command: Action) {
  match command {
    :agree => if desk.current is some(case) { desk.judge(case.advised()) }
    :next => step_through_queue(1)
    :previous => step_through_queue(-1)
    :undo => desk.undo_change()
    :redo => desk.redo_change()
    :help => @is_open = true
  }
}

fn step_through_queue(by: Int) {
  desk.go_to(desk.current_position + by)
  Window.scroll_into_view("case-{desk.current_position}")
}

pub view HelpDialog() {
  if @is_open {
    <dialog.Dialog aria-label="How it works" class="help" on.close={@is_open = false}>
      <h2 tabindex="-1" autofocus>"How it works"</h2>
      <dl class="terms">
        <dt>"Catchwords"</dt>
        <dd>
          "A scribe wrote the next page's first word at the foot of a page. Where the next scan "
          "opens with another word, or there is no next scan, there's a break. Vowel marks don't "
          "count."
        </dd>
        <dt>"Sides"</dt>
        <dd>
          "A leaf has a front, a, and a back, b. It can only be lost whole, so a break between its "
          "own two sides is never an old loss."
        </dd>
        <dt>"Gatherings"</dt>
        <dd>
          "A book is sewn from sheets that are folded one inside another, so each leaf has a "
          "partner. If both are absent, the sheet probably fell out long ago. If just one is, it "
          "was probably skipped. The diagram shows a gathering from below, with a dotted line for "
          "an absent leaf and a dashed one for a leaf with one side scanned."
        </dd>
        <dt>"Folio numbers"</dt>
        <dd>
          "If the leaves were numbered before scanning, type those numbers too. Where they jump, a "
          "leaf was skipped. Where they run on over a gap, it's an old loss. Catchwords outrank "
          "them in deciding the order. If the first gathering is short and starts above 1, its first "
          "leaves may have been skipped."
        </dd>
        <dt>"Covers, charts"</dt>
        <dd>
          "Give a cover or a color chart the side x, and a description if you like. They aren't "
          "pages, so they're never compared or counted. In the reading order, those that were "
          "scanned before any page stay first, and those after every page stay last. Any other "
          "follows the leaf that was scanned before it, and moves with that leaf."
        </dd>
        <dt>"Your judgment"</dt>
        <dd>
          "The page only proposes. Nothing moves until you agree, any judgment can be reopened, "
          "and your work is kept in this browser alone."
        </dd>
      </dl>
      <shortcuts.Sheet commands={all_commands}/>
      <footer><button class="primary" on.click={@is_open = false}>"Close"</button></footer>
    </dialog.Dialog>
  }
}
