// The wire format, stated plainly for the claims in dns.stet.
part of dns

spec fn name_size(labels: [List<u8>]) -> Int {
  claim result >= 1

  1 + labels.sum(label => 1 + label.size)
}

pub spec fn is_name(labels: [List<u8>]) -> Bool {
  name_size(labels) <= 255 and every label in labels { label.size <= 63 }
}

// An answer that there's room for, whatever the question's name is.
pub spec fn fits(answer: Answer, question: Question) -> Bool {
  (answer.record is none or answer.authority is none)
    and (answer.record is not some(record) or record_fits(record, question))
    and (answer.authority is not some(record) or record_fits(record, question))
}

spec fn record_fits(record: Record, question: Question) -> Bool {
  match record {
    :a(_) => true
    :txt(text) => text.size <= max_text_size
    :soa(depth) => depth <= question.labels.size
  }
}
