import icons { Icon }
import site
import widgets/tooltips
import ./desk
import ./views/details { Details }
import ./views/finder { Finder }
import ./views/student_form { StudentForm }

const config = site.Config { base: "./" }

view Page() {
  <div class="desk">
    <header class="masthead">
      <Icon name={icons.graduation_cap}/>
      <h1>"Colleges Within Your Rank"</h1>
      <p>"Every college and cutoff here is made up."</p>
    </header>
    <StudentForm key={desk.file.id}/>
    <main><Finder/></main>
    if desk.inspected is some(program) { <Details key={program.id()} program={program}/> }
    <tooltips.Tooltips/>
  </div>
}
