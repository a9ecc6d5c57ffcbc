// The filters for words, subjects, fees and distance.
import text_search
import widgets/combobox { MultiSelect, Option }
import ../catalog/programs { Subject }
import ../desk
import ../numbers

// A slider at its far end sets no limit.
const fee_end = 500_000
const km_end = 2500

pub view FilterBar() {
  live filters = desk.file.filters

  <div class="filters" role="search">
    <label>
      "Search"
      <input
        type="search"
        placeholder="College or place"
        value={@filters.search}
        on.input={desk.change(it => it.filters.search = copy value)}
      />
    </label>
    <Subjects/>
    <Limit
      label="Fee limit"
      shown={@filters.max_fee.map(fee => "Up to {numbers.rupees(fee)}") else "Any"}
      limit={@filters.max_fee}
      step={25_000}
      end={fee_end}
      on.set={desk.change(it => it.filters.max_fee = value)}
    />
    <Limit
      label="Distance limit"
      shown={@filters.max_km.map(km => "Up to {numbers.grouped(km)} km") else "Any"}
      limit={@filters.max_km}
      step={100}
      end={km_end}
      on.set={desk.change(it => it.filters.max_km = value)}
    />
  </div>
}

view Subjects() {
  var typed = ""

  live offered = Subject.all.filter(subject => text_search.contains(subject.label, @typed))

  fn choose(options: [Option]) {
    subjects = options.filter_map(option => Subject.from_name(option.value))
    desk.change(it => it.filters.subjects = copy subjects)
  }

  <div class="subjects">
    <label for="subjects">"Subjects"</label>
    <MultiSelect
      id="subjects"
      placeholder={if desk.file.filters.subjects.is_empty() { "All subjects" } else { "" }}
      chosen={desk.file.filters.subjects.map(subject => as_option(subject))}
      options={@offered.map(subject => as_option(subject))}
      on.search={@typed = value}
      on.change={choose(value)}
    />
  </div>
}

fn as_option(subject: Subject) -> Option { Option { value: subject.name, label: subject.label } }

view Limit(label: Str, shown: Str, limit: Size?, step: Size, end: Size, on.set: Size?) {
  live position = limit else end

  <label class="limit">
    <span>{label} <b>{shown}</b></span>
    <input
      type="range"
      aria-label={label}
      aria-valuetext={shown}
      min={step}
      max={end}
      step={step}
      value={@position}
      on.input={on.set(if value < end { value } else { none })}
    />
  </label>
}
