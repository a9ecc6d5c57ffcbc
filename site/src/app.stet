import icons { Icon }
import site
import widgets/tabs
import widgets/toasts
import widgets/tooltips
import ./cabinet
import ./desk
import ./inspector
import ./views/advice { Warnings }
import ./views/details { Details }
import ./views/finder { Finder }
import ./views/help { HelpButton }
import ./views/shortlist { Shortlist }
import ./views/student_form { StudentForm }
import ./views/students { StudentButtons }
import ./views/take_home { BrowserCopier, Copier, Letterhead }
import ./views/undo_button { UndoButton }

const config = site.Config { base: "./" }

with Copier = BrowserCopier {}

view Page() {
  <div class="desk" on.keydown={if not event.in_text_field { undo_button.undo_on_shortcut(event) }}>
    <header class="masthead">
      <Icon name={icons.graduation_cap}/>
      <h1>"Colleges Within Your Rank"</h1>
      <p>"Every college and cutoff here is made up."</p>
      <div class="row">
        <HelpButton/>
        if cabinet.is_ready { <StudentButtons/> }
      </div>
    </header>
    if cabinet.is_ready {
      <StudentForm key={desk.file.id}/>
      <Screens key={desk.file.id}/>
    }
    if inspector.program is some(program) { <Details key={program.id()} program={program}/> }
    <tooltips.Tooltips/>
    <toasts.ToastList/>
  </div>
}

type Screen = finder | shortlist

view Screens() {
  var screen = Screen.finder

  // The tabs can be pressed from far down the other screen.
  fn show(chosen: Screen) {
    @screen = chosen
    Window.scroll_into_view("screen-top")
  }

  <main>
    <Letterhead/>
    <div class="toolbar screen-only">
      <tabs.Tabs
        id="screens"
        class="screens"
        aria-label="Screens"
        items={Screen.all}
        selected={@screen}
        on.select={show(value)}
      >
        view label(item) {
          match item {
            :finder => "Find programs"
            :shortlist => <ShortlistLabel/>
          }
        }
      </tabs.Tabs>
      <UndoButton/>
    </div>
    <tabs.Panel id="screens">
      <div id="screen-top"></div>
      <Warnings/>
      // The finder is only hidden, so that it keeps its tab, its order and its page.
      <div hidden={@screen != :finder}><Finder/></div>
      if @screen == :shortlist { <Shortlist on.find={show(:finder)}/> }
    </tabs.Panel>
  </main>
}

view ShortlistLabel() {
  live to_check = desk.reviewed.out_of_order().size

  "Preference list " <span class="badge">"{desk.choices.size}"</span>
  if @to_check > 0 {
    " " <span class="badge warning">"{@to_check} to check"</span>
  }
}
