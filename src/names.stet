// The names of months and weekdays, in Persian script and in the usual transliterations.
import unicode
import ./calendars { Calendar }
import ./days { Weekday }
import ./keyboards { persian_form }
import ./months { Month }

// Each entry lists the spellings of one name. The first is the one that's printed.
const lunar_months: [Str; 12] = [
  "Muharram,Moharram,محرم,محرم الحرام",
  "Safar,صفر,صفر المظفر",
  "Rabi I,Rabi 1,Rabi al-Awwal,Rabi al-Avval,Rabi ol-Avval,ربیع الاول",
  "Rabi II,Rabi 2,Rabi al-Thani,Rabi al-Sani,Rabi os-Sani,Rabi al-Akhir,ربیع الثانی,ربیع الآخر",
  "Jumada I,Jumada 1,Jumada al-Ula,Jumada al-Awwal,Jamadi al-Avval,جمادی الاول,جمادی الاولی",
  "Jumada II,Jumada 2,Jumada al-Thani,Jumada al-Thaniya,Jumada al-Akhira,Jamadi al-Sani,"
    + "جمادی الثانی,جمادی الثانیه,جمادی الآخر,جمادی الآخره",
  "Rajab,رجب,رجب المرجب",
  "Shaban,شعبان,شعبان المعظم",
  "Ramadan,Ramazan,Ramezan,رمضان,رمضان المبارک",
  "Shawwal,Shavval,شوال,شوال المکرم",
  "Dhu al-Qada,Dhu al-Qadah,Dhu'l-Qada,Zu'l-Qada,Ziqadeh,ذی القعده,ذو القعده,ذیقعده",
  "Dhu al-Hijja,Dhu al-Hijjah,Dhu'l-Hijja,Zu'l-Hijja,Zihajjeh,ذی الحجه,ذو الحجه,ذیحجه",
]

// Each of these names is shared by two lunar months, and doesn't say which without its numeral.
table SharedName | months: [Month; 2] | spellings: Str {
  rabi           | [3, 4]             | "Rabi,ربیع"
  jumada         | [5, 6]             | "Jumada,Jamadi,جمادی"
}

const solar_months: [Str; 12] = [
  "Farvardin,فروردین",
  "Ordibehesht,Urdibihisht,اردیبهشت",
  "Khordad,Khurdad,خرداد",
  "Tir,تیر",
  "Mordad,Murdad,Amordad,مرداد,امرداد",
  "Shahrivar,شهریور",
  "Mehr,Mihr,مهر",
  "Aban,آبان",
  "Azar,آذر",
  "Dey,Day,دی",
  "Bahman,بهمن",
  "Esfand,Isfand,اسفند",
]

// These are in the order of `Weekday`.
const weekdays: [Str; 7] = [
  "Monday,Mon,Doshanbeh,Dushanba,دوشنبه,الاثنین",
  "Tuesday,Tue,Seshanbeh,Sehshanbeh,Sishanba,سه شنبه,الثلاثاء",
  "Wednesday,Wed,Chaharshanbeh,Chaharshanba,چهارشنبه,الاربعاء",
  "Thursday,Thu,Panjshanbeh,Panjshanba,پنجشنبه,الخمیس",
  "Friday,Fri,Jomeh,Juma,Adineh,جمعه,آدینه,الجمعه",
  "Saturday,Sat,Shanbeh,Shanba,شنبه,السبت",
  "Sunday,Sun,Yekshanbeh,Yakshanba,یکشنبه,الاحد",
]

const lunar_positions = positions_by_key(lunar_months)
const solar_positions = positions_by_key(solar_months)
const shared_positions = positions_by_key(SharedName.all.map(name => name.spellings))
const weekday_positions = positions_by_key(weekdays)

pub fn month_title(calendar: Calendar, month: Month) -> Str {
  spellings = match calendar {
    :lunar => lunar_months[month - 1]
    :solar => solar_months[month - 1]
  }

  spellings.cut(',').0
}

pub fn month_named(name: Str) -> (Calendar, Month)? {
  key = spelling_key(name)
  if lunar_positions.get(key) is some(position) { return (:lunar, position + 1) }
  (:solar, try solar_positions.get(key) + 1)
}

pub fn lunar_months_sharing(name: Str) -> [Month; 2]? {
  SharedName.all[try shared_positions.get(spelling_key(name))].months
}

pub fn shares_its_name(calendar: Calendar, month: Month) -> Bool {
  calendar is :lunar and SharedName.all.any(name => name.months.has(month))
}

pub fn weekday_named(name: Str) -> Weekday? {
  Weekday.all[try weekday_positions.get(spelling_key(name))]
}

fn positions_by_key(names: [Str]) -> Map<Text, Int> {
  var positions = Map<Text, Int>()
  for position, spellings in names {
    for spelling in spellings.split(',') { positions[spelling_key(spelling)] = position }
  }

  positions
}

// Runs a name's words together, since writers disagree on where they end. A Roman numeral stays
// apart, or "Rab II" and "Rabi I" would be one name.
fn spelling_key(name: Str) -> Text {
  var key = ""
  for word in unicode.words(plain_spelling(name).trim_suffix(".")) {
    for part in word.split('-') {
      if part.is_empty() { key.push('-') }  // A loose hyphen marks a gap, as in "-shanbeh".
      if part is "i" | "ii" { key.push(' ') }
      key.add(part)
    }
  }

  key
}

// Drops case, accents and apostrophes, and unites the forms of a letter or a digit. Any other sign
// stays, and so matches no name, since it may mark a gap or a doubt, as in "[Rajab]".
fn plain_spelling(name: Str) -> Text {
  var plain = ""
  for c in unicode.lower(unicode.nfkd(name)).chars {
    match c {
      'ة' => plain.push_char('ه')
      '\'' | '`' | '‘' | '’' | 'ʿ' | 'ʾ' | 'ʻ' | 'ʼ' => {}
      '‐' | '–' => plain.push('-')
      // This stretches the join between two letters, so at any length it counts as one hyphen.
      'ـ' => if not plain.ends_with("-") { plain.push('-') }
      _ if unicode.digit_value(c) is some(digit) => plain.add_int(digit)
      _ if unicode.category(c) is :nonspacing_mark | :format => {}
      else => plain.push_char(persian_form(c))
    }
  }

  plain
}
