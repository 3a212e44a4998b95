// Is a Leaf Missing checks the scans of a manuscript against its catchwords and its gatherings.
import icons { Icon }
import widgets/dialog
import widgets/shortcuts
import widgets/tabs
import widgets/tooltips
import ./case_view { CaseView }
import ./desk
import ./diagram { Diagram }
import ./help { HelpDialog }
import ./list_form
import ./masthead { Masthead }
import ./overview { Overview }
import ./queue_view { Queue }
import ./report_views { ReadingOrder, RescanList }
import ./scan_form { ScanDialog }
import ./scans_view { Scans }
import ./unreadable_work { UnreadableWork }

// Work that can't be read is only replaced by the function that asks first. Every other save goes
// through `write`, which leaves such work alone.
claim never uses desk.replace_unreadable except [list_form.replace_if_confirmed]
claim never uses Storage.set except [desk.replace_unreadable, desk.write]

table Screen | label: Str {
  breaks     | "Breaks"
  order      | "Reading order"
  rescans    | "Rescan list"
  scans      | "Scans"
}

var screen = Screen.breaks

view Page() {
  var listener = shortcuts.Listener()

  fn hear(key: KeyEvent) {
    shows_cases = @screen == :breaks and not desk.is_unreadable
    commands = if shows_cases { help.all_commands } else { help.page_commands }

    command = @listener.press(key, commands) else return

    // A key that's held down mustn't agree to cases that nobody has seen.
    if not (command == :agree and key.repeat) { help.run(command) }
  }

  <div class="page" class.right-to-left={desk.is_right_to_left} on.keydown={hear(event)}>
    <Masthead on.start={@screen = :breaks}/>
    if desk.is_unreadable {
      <main><UnreadableWork on.start={@screen = :breaks}/></main>
    } else {
      <Screens/>
      <ScanDialog/>
    }
    <HelpDialog/>
    <dialog.ConfirmDialog/>
    <tooltips.Tooltips/>
  </div>
}

view Screens() {
  <div class="contents">
    <tabs.Tabs
      id="screens"
      aria-label="Screens"
      items={Screen.all}
      selected={@screen}
      on.select={@screen = value}
    >
      view label(tab) {
        {tab.label}
        if count_on(tab) > 0 {
          <span class="badge" aria-hidden="true">"{count_on(tab)}"</span>
        }
      }
    </tabs.Tabs>
    <Overview on.choose={@screen = :breaks}/>
  </div>
  <main>
    <tabs.Panel id="screens">
      match @screen {
        :breaks => if desk.manuscript.scans.all.is_empty() { <NoScans/> } else { <Bench/> }
        :order => <ReadingOrder/>
        :rescans => <RescanList/>
        :scans => <Scans/>
      }
    </tabs.Panel>
  </main>
}

fn count_on(tab: Screen) -> Int {
  match tab {
    :breaks => desk.queue.size
    :rescans => desk.rescans.size
    else => 0
  }
}

view Bench() {
  if not desk.has_own_work and not desk.queue.is_empty() {
    <p class="welcome">
      "A scribe wrote each page's first word at the foot of the page before. Where that catchword "
      "fails, was it a slip in scanning, or an old loss? Judge the breaks in this sample."
    </p>
  }
  <div class="bench">
    <Queue/>
    if desk.current is some(case) { <CaseView case={case}/> } else { <AllJudged/> }
  </div>
}

view NoScans() {
  <section class="finished">
    <Icon name={icons.book_dashed}/>
    <h2>"There are no scans yet"</h2>
    <p>"Type each page's opening words and its catchword, and any breaks will be listed here."</p>
    <button class="primary" on.click={scan_form.open(:add(none))}>"Type the first scan"</button>
  </section>
}

view AllJudged() {
  (checked, links) = desk.checked.book.links_checked()

  <section class="finished">
    <Icon name={icons.book_open_check}/>
    <h2>
      if desk.checked.in_force.is_empty() {
        "No breaks were found"
      } else {
        "Every break has been judged"
      }
    </h2>
    <p>
      "Catchwords could check {checked.with_commas()} of the {links.with_noun("link", "links")} from one page to the next."
      if checked < links { " A leaf could be missing unnoticed at the others." }
    </p>
    <div class="row">
      <button class="primary" on.click={@screen = :order}>"See the reading order"</button>
      if not desk.rescans.is_empty() {
        <button on.click={@screen = :rescans}>"See the rescan list"</button>
      }
    </div>
    <div class="collation">
      for gathering in desk.checked.gatherings key gathering.number {
        <Diagram gathering={gathering}/>
      }
    </div>
  </section>
}
