// Printing the list, or copying it for a message.
import browser
import icons { Icon }
import widgets/toasts
import ../desk
import ../wording/handout
import ../wording/words

// A test's browser never refuses a copy, so a test puts a refusal of its own behind this port.
pub port Copier {
  write(text: Str) within forever -> copied | refused
}

pub data BrowserCopier {}

pub BrowserCopier is Copier {
  fn write(self, text: Str) -> Copier.write {
    if await Clipboard.write(text) { :copied } else { :refused }
  }
}

action copy_list() {
  skip if running

  if await Copier.write(handout.message(desk.file, desk.reviewed)) is :copied {
    toasts.show("Copied the list.", kind: :success)
  } else {
    toasts.show("This browser wouldn't copy the list.", kind: :error)
  }
}

pub view TakeHomeButtons() {
  <div class="row screen-only">
    <button class="small" on.click={copy_list()}>
      <Icon name={icons.clipboard}/>"Copy as text"
    </button>
    <button class="small" on.click={Window.print()}><Icon name={icons.printer}/>"Print"</button>
  </div>
}

// On paper this stands in for the form.
pub view Letterhead() {
  <div class="letterhead">
    <h1>{desk.file.title()}</h1>
    <p>{handout.profile(desk.student)}</p>
    <p>{words.ranks(desk.student).join(" · ")}</p>
    for warning in desk.student_warnings key warning.sentence() {
      if not warning.heads_the_page() { <p class="warning">{warning.sentence()}</p> }
    }
    <p class="muted">{handout.caution}</p>
  </div>
}
