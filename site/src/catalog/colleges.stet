// The made-up colleges. They're named after ragas, so that none is mistaken for a real one.
import ../rules/seats { Exam }
import ./towns { Town }

pub table Kind | title: Str                | exam: Exam {
  premier      | "Institute of Technology" | :advanced
  regional     | "Regional Institute"      | :main
  computing    | "Institute of Computing"  | :main
  state        | "State College"           | :main
  private      | "University"              | :main
  architecture | "School of Architecture"  | :architecture
}

// `top_closing` is roughly the common rank at which the college's most wanted subject closes.
// `fee` is in rupees a year.
pub table College | raga: Str        | kind: Kind    | town: Town     | top_closing: Int | fee: Int {
  bhairavi        | "Bhairavi"       | :premier      | :mumbai        | 110              | 225_000
  yaman           | "Yaman"          | :premier      | :delhi         | 190              | 220_000
  mohanam         | "Mohanam"        | :premier      | :chennai       | 260              | 215_000
  darbari         | "Darbari"        | :premier      | :kanpur        | 420              | 215_000
  bageshri        | "Bageshri"       | :premier      | :kolkata       | 680              | 205_000
  kedar           | "Kedar"          | :premier      | :dehradun      | 950              | 210_000
  malhar          | "Malhar"         | :premier      | :guwahati      | 1_400            | 200_000
  hindol          | "Hindol"         | :premier      | :indore        | 2_300            | 230_000
  maand           | "Maand"          | :premier      | :jodhpur       | 3_600            | 225_000
  shree           | "Shree"          | :premier      | :bhubaneswar   | 4_900            | 195_000
  pahadi          | "Pahadi"         | :premier      | :jammu         | 7_200            | 190_000
  kambhoji        | "Kambhoji"       | :regional     | :madurai       | 1_500            | 150_000
  saveri          | "Saveri"         | :regional     | :warangal      | 2_400            | 145_000
  hamsadhwani     | "Hamsadhwani"    | :regional     | :mangaluru     | 2_900            | 155_000
  todi            | "Todi"           | :regional     | :varanasi      | 4_300            | 135_000
  marwa           | "Marwa"          | :regional     | :jaipur        | 5_200            | 140_000
  neelambari      | "Neelambari"     | :regional     | :kozhikode     | 5_800            | 130_000
  bhimpalasi      | "Bhimpalasi"     | :regional     | :nagpur        | 7_100            | 145_000
  kafi            | "Kafi"           | :regional     | :hisar         | 8_200            | 135_000
  sarang          | "Sarang"         | :regional     | :surat         | 8_900            | 150_000
  jog             | "Jog"            | :regional     | :jamshedpur    | 10_200           | 125_000
  malkauns        | "Malkauns"       | :regional     | :bhopal        | 11_000           | 130_000
  basant          | "Basant"         | :regional     | :amritsar      | 12_300           | 140_000
  purvi           | "Purvi"          | :regional     | :siliguri      | 13_500           | 120_000
  jhinjhoti       | "Jhinjhoti"      | :regional     | :shimla        | 15_000           | 115_000
  bihag           | "Bihag"          | :regional     | :patna         | 16_500           | 110_000
  lalit           | "Lalit"          | :regional     | :raipur        | 18_000           | 105_000
  megh            | "Megh"           | :regional     | :shillong      | 24_000           | 95_000
  bahar           | "Bahar"          | :regional     | :srinagar      | 29_000           | 85_000
  charukesi       | "Charukesi"      | :computing    | :hyderabad     | 1_100            | 380_000
  kirwani         | "Kirwani"        | :computing    | :bengaluru     | 3_800            | 360_000
  tilang          | "Tilang"         | :computing    | :gwalior       | 7_600            | 210_000
  patdeep         | "Patdeep"        | :computing    | :lucknow       | 12_500           | 245_000
  chandrakauns    | "Chandrakauns"   | :computing    | :kota          | 23_000           | 225_000
  sohini          | "Sohini"         | :computing    | :bhagalpur     | 38_000           | 180_000
  asavari         | "Asavari"        | :state        | :delhi         | 9_500            | 165_000
  madhuvanti      | "Madhuvanti"     | :state        | :pune          | 14_000           | 90_000
  abheri          | "Abheri"         | :state        | :coimbatore    | 26_000           | 55_000
  khamaj          | "Khamaj"         | :state        | :kolkata       | 31_000           | 30_000
  revati          | "Revati"         | :state        | :visakhapatnam | 42_000           | 45_000
  bilawal         | "Bilawal"        | :state        | :ahmedabad     | 48_000           | 25_000
  des             | "Des"            | :state        | :udaipur       | 56_000           | 60_000
  pilu            | "Pilu"           | :state        | :agra          | 64_000           | 70_000
  gunkali         | "Gunkali"        | :state        | :gaya          | 85_000           | 20_000
  jaunpuri        | "Jaunpuri"       | :state        | :jabalpur      | 72_000           | 40_000
  rageshri        | "Rageshri"       | :private      | :panaji        | 19_000           | 490_000
  vasanta         | "Vasanta"        | :private      | :tirupati      | 45_000           | 320_000
  hamir           | "Hamir"          | :private      | :chandigarh    | 70_000           | 410_000
  kamod           | "Kamod"          | :private      | :sambalpur     | 130_000          | 175_000
  nand            | "Nand"           | :private      | :gurugram      | 210_000          | 260_000
  chhayanat       | "Chhayanat"      | :architecture | :delhi         | 280              | 130_000
  amritavarshini  | "Amritavarshini" | :architecture | :vijayawada    | 900              | 115_000
  shivranjani     | "Shivranjani"    | :architecture | :ahmedabad     | 2_200            | 340_000
  kalavati        | "Kalavati"       | :architecture | :kochi         | 5_200            | 150_000
}

pub fn College.label(self) -> Text { "{@raga} {@kind.title}" }
