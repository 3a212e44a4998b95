// One case: what's suspicious, what's proposed, and the buttons that judge it.
import ./breaks { Break }
import ./desk
import ./diagram { Diagram }
import ./excerpt { excerpt, scans_near_gap, scans_near_repair }
import ./explanation { explain }
import ./focus { gatherings_in_question, pages_reworked }
import ./gaps { Finding, Reason, Verdict, can_be }
import ./keep_instead { keeping_other_copies }
import ./manuscript { Ruling }
import ./proposals { Proposal }
import ./queue { Case }
import ./repair { Repair }
import ./strip { Strip }
import ./wording

pub view CaseView(case: Case) {
  <article class="case tone-{wording.tone_of(case).name}">
    <div class="ruling">
      <p class="eyebrow">"Proposed: {wording.label_of(case)}"</p>
      <h2 aria-live="polite">{wording.question_of(case)}</h2>
      <p class="reasoning">{explain(desk.checked, case)}</p>
      <div class="choices" role="group" aria-label="Your judgment">
        match case.advice {
          :repair(proposal) => <RepairChoices repair={proposal.repair}/>
          :judge(reason) => <VerdictChoices gap={case.first} reason={reason}/>
        }
      </div>
      <input
        aria-label="Note"
        placeholder="A note to keep with your judgment"
        dir="auto"
        value={desk.note}
        on.input={desk.write_note(value)}
      />
    </div>
    gatherings = gatherings_in_question(desk.checked, case).first_items(2)
    <div class="diagrams" class.thick={gatherings.any(it => it.sheets > 6)}>
      for gathering in gatherings key gathering.number {
        <Diagram gathering={gathering}/>
      }
    </div>
    match case.advice {
      :repair(proposal) => <BeforeAndAfter proposal={proposal}/>
      :judge(_) => <AroundGap gap={case.first}/>
    }
  </article>
}

view BeforeAndAfter(proposal: Proposal) {
  book = desk.checked.book
  scans = scans_near_repair(book.reading, proposal)
  subject = pages_reworked(book.reading, proposal.repair).map(page => page.scan.name)

  <div class="evidence">
    <Strip label="As it stands" pieces={excerpt(book.reading, scans)} subject={subject}/>
    if book.after(proposal.repair.steps) is some(repaired) {
      <Strip label="As proposed" pieces={excerpt(repaired.reading, scans)} subject={subject}/>
    }
  </div>
}

view AroundGap(gap: Break) {
  leaves = desk.checked.book.reading

  <div class="evidence roomy">
    <Strip label="As it stands" pieces={excerpt(leaves, scans_near_gap(leaves, gap))}/>
  </div>
}

view RepairChoices(repair: Repair) {
  <Choice ruling={:accepted(repair)} is_proposed>{wording.accept_label(repair.fault)}</Choice>
  if keeping_other_copies(desk.checked.book, repair) is some(other) {
    <Choice ruling={:accepted(other)}>"Keep this copy instead"</Choice>
  }
  <Choice ruling={:declined(repair)}>"No, leave it"</Choice>
}

view VerdictChoices(gap: Break, reason: Reason) {
  for verdict in Verdict.all {
    if not can_be(gap.kind, verdict) { continue }
    <Choice ruling={:settled(Finding { gap, verdict })} is_proposed={verdict == reason.verdict}>
      {wording.verdict_label(verdict)}
    </Choice>
  }
}

// The next case appears under the pointer, so the second half of a double click mustn't judge it.
view Choice(ruling: Ruling, is_proposed: Bool = false, children: view()) {
  <button class.primary={is_proposed} on.click={if event.click_count < 2 { desk.judge(ruling) }}>
    children()
  </button>
}
