// Draws a row of pages, each with its opening words at the top and its catchword at the foot.
import icons { Icon }
import ./desk
import ./excerpt { Piece }
import ./scan_form
import ./scans { Scan, Side }
import ./words { Match }

// The `subject` pages are the ones that a repair would move.
pub view Strip(label: Str, pieces: [Piece], subject: [Text] = []) {
  <section class="strip" aria-label={label}>
    <h3>
      {label} if desk.is_right_to_left { <small>"read from the right"</small> }
    </h3>
    <div class="pages" dir={if desk.is_right_to_left { "rtl" } else { "ltr" }}>
      for at, piece in pieces key at {
        match piece {
          :page(scan, side) => <PageCard
            scan={scan}
            side={side}
            is_subject={subject.has(scan.name)}
            arriving={link_at(pieces, at - 1)}
            leaving={link_at(pieces, at + 1)}
          />
          :link(link, is_within_leaf) => <Link link={link} is_within_leaf={is_within_leaf}/>
          :jump => <span class="jump" role="img" aria-label="Further on">"⋯"</span>
          :end => <span class="end">"No more scans"</span>
        }
      }
    </div>
  </section>
}

fn link_at(pieces: [Piece], at: Int) -> Match {
  if pieces.get(at) is some(:link(link, _)) { link } else { :unchecked }
}

view PageCard(scan: Scan, side: Side, is_subject: Bool, arriving: Match, leaving: Match) {
  (first_word, rest) = scan.opening.cut(' ')

  <div class="folio {side.name}" class.subject={is_subject}>
    <div class="paper">
      <p class="opening" dir="auto">
        <span class="word {arriving.name}">{first_word}</span>
        if rest is some(words) { " {words}" }
      </p>
      <div class="lines"></div>
      <p class="catchword" dir="auto"><span class="word {leaving.name}">{scan.catchword}</span></p>
    </div>
    <button
      class="plain name"
      dir="ltr"
      aria-label="Correct {scan.name}"
      data-tip="Correct what was typed"
      on.click={scan_form.open_correction(scan.name)}
    >
      <bdi>{scan.name}</bdi>
      <small>{side.letter}</small>
      if scan.folio is some(folio) { <small class="pencil">"f. {folio.typed}"</small> }
      <Icon name={icons.pencil}/>
    </button>
  </div>
}

table link_label(link: Match) -> Str {
  :agrees    => "The catchword agrees"
  :differs   => "The catchword fails"
  :unchecked => "Nothing to compare"
}

view Link(link: Match, is_within_leaf: Bool) {
  <span
    class="joint {link.name}"
    class.within={is_within_leaf}
    role="img"
    aria-label={link_label(link)}
    data-tip={link_label(link)}
  >
    match link {
      :agrees => <Icon name={icons.check}/>
      :differs => <Icon name={icons.x}/>
      :unchecked => <Icon name={icons.minus}/>
    }
  </span>
}
