// A page's `next` is accepted only under the order that gave it. The library's cursor doesn't say
// which way its keys went, so ours begins with the order.
import error
import filters { Sort }
import ./columns

pub fn add_order(cursor: Str, order: [Sort]) -> Text { prefix(order) + cursor }

// Returns the library's cursor. Fails with 400 unless `after` was given under this order.
pub fn remove_order(after: Str, order: [Sort]) -> Text {
  after.strip_prefix(prefix(order)) else fail error.bad_request(
    "after has to be the value of next from an earlier page in this order"
  )
}

fn prefix(order: [Sort]) -> Text { "{spell_out(order)}~" }

// The whole order, such as `-area,-run_id,-number`. Ties go in the direction of the last key.
fn spell_out(order: [Sort]) -> Text {
  descending = order.last()?.descending else false
  ties = columns.peak_key
    .map(name => Sort { path: [name], descending })
    .filter(tie => not order.any(key => key.path == tie.path))
  (order + ties).map(key => (if key.descending { "-" } else { "" }) + key.path.join(".")).join(",")
}
