// Builds personalized emails in Thai and English, as an agency's template would.

import splitmix

import dedup { Collector, Ref, Site }

const thai_names: List<Text> = ["สมชาย", "สมหญิง", "อรุณ", "มาลี", "ณัฐพล", "กนกวรรณ", "ประเสริฐ"]
const english_names: List<Text> = ["Ann", "Ben", "Chloe", "David", "Emma", "Farid", "Grace"]

const thai_footer = """
  ขอบคุณที่ไว้วางใจใช้บริการของเรา หากมีข้อสงสัยเกี่ยวกับคำสั่งซื้อ กรุณาตอบกลับอีเมลฉบับนี้
  ท่านได้รับอีเมลนี้เนื่องจากได้สมัครรับข่าวสาร และสามารถยกเลิกได้ทุกเมื่อตามลิงก์ด้านล่าง
  """

const english_footer = """
  Thank you for shopping with us. If you have a question about your order, just reply to this email.
  You're getting it because you signed up for our news, and the link below lets you stop at any time.
  """

// An email is a record that has each of these.
pub type Field = greeting | order | footer | link

pub fn text_of(field: Field, customer: Size) -> Text {
  token = splitmix.mix(u64(customer))
  is_thai = token % 3 != 0
  name = Int((token >> 8) % 7)
  match field {
    :greeting if is_thai => "เรียน คุณ{thai_names[name]}"
    :greeting => "Dear {english_names[name]},"
    :order if is_thai => "คำสั่งซื้อหมายเลข {customer} กำลังจัดส่ง"
    :order => "Your order {customer} is on its way."
    :footer => if is_thai { thai_footer } else { english_footer }
    :link => "https://example.com/unsubscribe/{token.hex(16)}"
  }
}

// Builds and keeps an email for each customer, with a collection after each batch.
pub fn build(edit heap: Collector, customers: Size, batch_size: Size) -> List<Ref> {
  sites: List<Site> = Field.all.map(field => heap.site(field.name))
  var emails = List<Ref>()
  for customer in 0..customers {
    fields = Field.all.map(field => heap.new_string(sites[Int(field)], text_of(field, customer)))
    email = heap.new_record(fields)
    heap.keep(email)
    emails.push(email)
    if emails.size % batch_size == 0 { heap.collect() }
  }

  emails
}

pub fn field_of(heap: Collector, email: Ref, field: Field) -> Ref {
  heap.field(email, Int(field)) else panic("an email has every field")
}
