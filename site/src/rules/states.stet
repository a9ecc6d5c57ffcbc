// India's states and union territories.

pub table State     | label: Str {
  andaman           | "Andaman and Nicobar Islands"
  andhra_pradesh    | "Andhra Pradesh"
  arunachal_pradesh | "Arunachal Pradesh"
  assam             | "Assam"
  bihar             | "Bihar"
  chandigarh        | "Chandigarh"
  chhattisgarh      | "Chhattisgarh"
  daman             | "Dadra and Nagar Haveli and Daman and Diu"
  delhi             | "Delhi"
  goa               | "Goa"
  gujarat           | "Gujarat"
  haryana           | "Haryana"
  himachal_pradesh  | "Himachal Pradesh"
  jammu_and_kashmir | "Jammu and Kashmir"
  jharkhand         | "Jharkhand"
  karnataka         | "Karnataka"
  kerala            | "Kerala"
  ladakh            | "Ladakh"
  lakshadweep       | "Lakshadweep"
  madhya_pradesh    | "Madhya Pradesh"
  maharashtra       | "Maharashtra"
  manipur           | "Manipur"
  meghalaya         | "Meghalaya"
  mizoram           | "Mizoram"
  nagaland          | "Nagaland"
  odisha            | "Odisha"
  puducherry        | "Puducherry"
  punjab            | "Punjab"
  rajasthan         | "Rajasthan"
  sikkim            | "Sikkim"
  tamil_nadu        | "Tamil Nadu"
  telangana         | "Telangana"
  tripura           | "Tripura"
  uttar_pradesh     | "Uttar Pradesh"
  uttarakhand       | "Uttarakhand"
  west_bengal       | "West Bengal"
}
