// Fills in the form at random, well and badly, and expects to find it just as it was left.
import random { Rng }
import test_tabs { BrowserTab, css, open_tab, wait }
import ../rules/seats { Category }
import ./steps { rank_fields }

with test_tabs

type Step = rank | name | category | female | disability | home_state | town | start_new

const mix = Step.all[..] + [Step.rank, :rank, :rank, :rank]

const entries: List<Text> = [
  "",
  " ",
  "4200",
  "1,24,500",
  "9 860\t",
  "3,000.",
  " 98.7 ",
  "0",
  ",",
  "10000000",
  "१२",
  `"\`,
]

fn take_step(tab: BrowserTab, step: Step, edit rng: Rng) {
  match step {
    :rank => {
      fields = rank_fields(tab)
      tab.type(fields[rng.below(fields.size)], entries[rng.below(entries.size)])
    }
    :name => tab.type("Name", "Student {entries[rng.below(entries.size)].trim()}")
    :category => tab.click(Category.all[rng.below(Category.all.size)].label)
    :female => tab.click("Female")
    :disability => tab.click("Disability (PwD)")
    :home_state => tab.type("Home state", ["bihar", "kerala", "goa"][rng.below(3)])
    :town => tab.type("Lives near", ["delhi", "pune", "surat"][rng.below(3)])
    :start_new => tab.click("New student")
  }
}

test "reloading, or opening a student again, changes nothing that the page shows" {
  set_time_limit(2m)
  var rng = random.new(each(0..4))
  tab = open_tab("/")

  // With few rows to draw, each step is quick.
  tab.type("Search", "marwa civil")
  for _ in 0..20 {
    step = mix[rng.below(mix.size)]
    take_step(tab, step, edit rng)
    tab.focus("Name")
    wait(1s)
    before = tab.screen()
    if step == :start_new or rng.chance(0.5) {
      tab.reload()
    } else {
      tab.click("New student")
      tab.click("Students")
      tab.click(css("dialog tbody tr:first-child .link"))
    }

    expect tab.screen() == before
  }
}
