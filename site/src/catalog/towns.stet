// Real towns, for measuring how far a college is from where a student lives.
import json { Json }
import ../rules/states { State }

const earth_radius_km = 6371.0
const radians_per_degree = 0.017453292519943295

// The first town listed for a state is the one that's assumed until another is chosen.
pub table Town       | label: Str           | state: State       | latitude: F64 | longitude: F64 {
  sri_vijaya_puram   | "Sri Vijaya Puram"   | :andaman           | 11.62         | 92.73
  vijayawada         | "Vijayawada"         | :andhra_pradesh    | 16.51         | 80.65
  tirupati           | "Tirupati"           | :andhra_pradesh    | 13.63         | 79.42
  visakhapatnam      | "Visakhapatnam"      | :andhra_pradesh    | 17.69         | 83.22
  itanagar           | "Itanagar"           | :arunachal_pradesh | 27.08         | 93.61
  guwahati           | "Guwahati"           | :assam             | 26.14         | 91.74
  silchar            | "Silchar"            | :assam             | 24.83         | 92.78
  patna              | "Patna"              | :bihar             | 25.59         | 85.14
  bhagalpur          | "Bhagalpur"          | :bihar             | 25.24         | 86.97
  gaya               | "Gaya"               | :bihar             | 24.79         | 85.00
  chandigarh         | "Chandigarh"         | :chandigarh        | 30.73         | 76.78
  raipur             | "Raipur"             | :chhattisgarh      | 21.25         | 81.63
  daman              | "Daman"              | :daman             | 20.40         | 72.83
  delhi              | "Delhi"              | :delhi             | 28.61         | 77.21
  panaji             | "Panaji"             | :goa               | 15.49         | 73.83
  ahmedabad          | "Ahmedabad"          | :gujarat           | 23.02         | 72.57
  rajkot             | "Rajkot"             | :gujarat           | 22.30         | 70.80
  surat              | "Surat"              | :gujarat           | 21.17         | 72.83
  gurugram           | "Gurugram"           | :haryana           | 28.46         | 77.03
  hisar              | "Hisar"              | :haryana           | 29.15         | 75.72
  shimla             | "Shimla"             | :himachal_pradesh  | 31.10         | 77.17
  srinagar           | "Srinagar"           | :jammu_and_kashmir | 34.08         | 74.80
  jammu              | "Jammu"              | :jammu_and_kashmir | 32.73         | 74.86
  ranchi             | "Ranchi"             | :jharkhand         | 23.34         | 85.31
  jamshedpur         | "Jamshedpur"         | :jharkhand         | 22.80         | 86.20
  bengaluru          | "Bengaluru"          | :karnataka         | 12.97         | 77.59
  hubballi           | "Hubballi"           | :karnataka         | 15.36         | 75.12
  mangaluru          | "Mangaluru"          | :karnataka         | 12.91         | 74.86
  thiruvananthapuram | "Thiruvananthapuram" | :kerala            | 8.52          | 76.94
  kochi              | "Kochi"              | :kerala            | 9.93          | 76.27
  kozhikode          | "Kozhikode"          | :kerala            | 11.26         | 75.78
  leh                | "Leh"                | :ladakh            | 34.15         | 77.58
  kavaratti          | "Kavaratti"          | :lakshadweep       | 10.57         | 72.64
  bhopal             | "Bhopal"             | :madhya_pradesh    | 23.26         | 77.41
  gwalior            | "Gwalior"            | :madhya_pradesh    | 26.22         | 78.18
  indore             | "Indore"             | :madhya_pradesh    | 22.72         | 75.86
  jabalpur           | "Jabalpur"           | :madhya_pradesh    | 23.18         | 79.99
  mumbai             | "Mumbai"             | :maharashtra       | 19.08         | 72.88
  nagpur             | "Nagpur"             | :maharashtra       | 21.15         | 79.09
  pune               | "Pune"               | :maharashtra       | 18.52         | 73.86
  imphal             | "Imphal"             | :manipur           | 24.82         | 93.94
  shillong           | "Shillong"           | :meghalaya         | 25.58         | 91.89
  aizawl             | "Aizawl"             | :mizoram           | 23.73         | 92.72
  kohima             | "Kohima"             | :nagaland          | 25.67         | 94.11
  bhubaneswar        | "Bhubaneswar"        | :odisha            | 20.30         | 85.82
  sambalpur          | "Sambalpur"          | :odisha            | 21.47         | 83.97
  puducherry         | "Puducherry"         | :puducherry        | 11.94         | 79.81
  ludhiana           | "Ludhiana"           | :punjab            | 30.90         | 75.86
  amritsar           | "Amritsar"           | :punjab            | 31.63         | 74.87
  jaipur             | "Jaipur"             | :rajasthan         | 26.91         | 75.79
  jodhpur            | "Jodhpur"            | :rajasthan         | 26.24         | 73.02
  kota               | "Kota"               | :rajasthan         | 25.21         | 75.86
  udaipur            | "Udaipur"            | :rajasthan         | 24.59         | 73.71
  gangtok            | "Gangtok"            | :sikkim            | 27.33         | 88.61
  chennai            | "Chennai"            | :tamil_nadu        | 13.08         | 80.27
  coimbatore         | "Coimbatore"         | :tamil_nadu        | 11.02         | 76.96
  madurai            | "Madurai"            | :tamil_nadu        | 9.93          | 78.12
  hyderabad          | "Hyderabad"          | :telangana         | 17.39         | 78.49
  warangal           | "Warangal"           | :telangana         | 17.97         | 79.59
  agartala           | "Agartala"           | :tripura           | 23.83         | 91.29
  lucknow            | "Lucknow"            | :uttar_pradesh     | 26.85         | 80.95
  agra               | "Agra"               | :uttar_pradesh     | 27.18         | 78.01
  kanpur             | "Kanpur"             | :uttar_pradesh     | 26.45         | 80.33
  varanasi           | "Varanasi"           | :uttar_pradesh     | 25.32         | 82.97
  dehradun           | "Dehradun"           | :uttarakhand       | 30.32         | 78.03
  kolkata            | "Kolkata"            | :west_bengal       | 22.57         | 88.36
  siliguri           | "Siliguri"           | :west_bengal       | 26.73         | 88.40
}

pub Town is Json

pub fn in_state(state: State) -> List<Town> { Town.all.filter(town => town.state == state) }

pub fn first_in(state: State) -> Town {
  claim result.state == state

  Town.all.first_where(town => town.state == state) else panic("every state has a town")
}

// The distance as the crow flies, by the haversine formula.
pub fn Town.km_to(self, other: Town) -> Int {
  (from, to) = (@latitude * radians_per_degree, other.latitude * radians_per_degree)
  north = ((to - from) / 2.0).sin()
  east = ((other.longitude - @longitude) * radians_per_degree / 2.0).sin()
  half_chord = (north * north + from.cos() * to.cos() * east * east).sqrt()
  (2.0 * earth_radius_km * half_chord.asin()).round().to_int() else panic("a distance is finite")
}

expect Town.delhi.km_to(:mumbai) == 1147
expect Town.kota.km_to(:kota) == 0

test "every state has a town" {
  expect State.all.all(state => not in_state(state).is_empty())
}
