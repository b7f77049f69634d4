// The texts of a large mailing in Thai and English.

import splitmix

const name_count = 30_000
const subject_count = 200
const footer_count = 12

const thai_syllables: List<Text> = ["สม", "ชา", "มา", "ลี", "กร", "พล", "ธน", "วร", "นก", "อร"]
const english_syllables: List<Text> = ["an", "ber", "ca", "do", "el", "fin", "ga", "li", "mo", "ru"]

const thai_prose = "ขอบคุณที่ไว้วางใจใช้บริการของเรา หากมีข้อสงสัยกรุณาตอบกลับอีเมลฉบับนี้ "
const english_prose = "Thank you for shopping with us. If you have a question, just reply. "

// In each list, the Thai texts are at the even positions.
pub type Template { names: List<Text>, subjects: List<Text>, footers: List<Text> }

pub fn Template.new() -> Template {
  Template {
    names: List.filled_by(name_count, name_of),
    subjects: List.filled_by(subject_count, n => prose(n, 42 + n * 108 / (subject_count - 1))),
    footers: List.filled_by(footer_count, n => prose(n, 202 + n * 1298 / (footer_count - 1))),
  }
}

fn name_of(n: Int) -> Text {
  syllables = if n % 2 == 0 { thai_syllables } else { english_syllables }
  var name = ""
  for digit in "{n / 2}".bytes { name.add(syllables[digit - '0']) }
  name
}

// Returns a text that's at most 2 bytes short of `size`.
fn prose(n: Int, size: Size) -> Text {
  sentence = if n % 2 == 0 { thai_prose } else { english_prose }
  "{n}. {sentence.repeat(size / sentence.size + 1)}".first_bytes(size)
}

pub data EmailTexts { greeting: Text, subject: Str, footer: Str, order_line: Text, link: Text }

pub fn Template.fill_in(self, order: Size) -> EmailTexts {
  token = splitmix.mix(u64(order))

  // The shift makes some names thousands of times as common as others.
  name = Int(token % name_count) >> Int((token >> 16) % 12)
  language = name % 2
  is_thai = language == 0
  EmailTexts {
    greeting: if is_thai { "เรียน คุณ{@names[name]}" } else { "Good morning, dear {@names[name]}," },
    subject: @subjects[Int((token >> 32) % (subject_count / 2)) * 2 + language],
    footer: @footers[Int((token >> 48) % (footer_count / 2)) * 2 + language],
    order_line: if is_thai {
      "คำสั่งซื้อหมายเลข {order} กำลังจัดส่ง"
    } else {
      "Your order number {order} is on its way to you."
    },
    link: "https://mail.example.com/orders/{order}/track?key={token}",
  }
}
