// What the page shows in place of a manuscript, while the one that's saved can't be read.
import browser
import icons { Icon }
import ./desk
import ./list_form { replace_if_confirmed }
import ./sample { sample }

pub view UnreadableWork(on.start) {
  <section class="finished unreadable" role="alert">
    <Icon name={icons.file_x}/>
    <h2>"Your saved work can't be read"</h2>
    <p>
      "It may be damaged, or come from a later version of this page. It stays in this browser until "
      "you agree to replace it. Download it first, in case it can be mended."
    </p>
    <div class="row">
      <button class="primary" on.click={download_as_it_is()}>
        <Icon name={icons.download}/>"Download it as it is"
      </button>
      <button on.click={if await replace_if_confirmed(sample()) { await on.start() }}>
        "Start the sample instead"
      </button>
    </div>
  </section>
}

fn download_as_it_is() {
  if desk.unreadable_text() is some(text) { Files.download(File([text], "unreadable work.json")) }
}
