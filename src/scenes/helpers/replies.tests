// How the scenes judge a reply.
import server/scenarios

pub fn is_usable(
  reply: scenarios.Reply,
  payload_kg: Int,
  limited_by: Str,
  weakest: Str,
  revision: Int = 1,
) -> Bool {
  reply.text_at("status") == "usable"
    and reply.int_at("payload_kg") == payload_kg
    and reply.text_at("limited_by") == limited_by
    and reply.text_at("weakest_section") == weakest
    and reply.int_at("route_revision") == revision
}

pub fn is_unusable(reply: scenarios.Reply, limited_by: Str, weakest: Str) -> Bool {
  reply.text_at("status") == "unusable"
    and not reply.contains("payload_kg")
    and reply.text_at("limited_by") == limited_by
    and reply.text_at("weakest_section") == weakest
}

pub fn is_refusal(reply: scenarios.Reply, status: Int, code: Str) -> Bool {
  reply.status() == status and reply.text_at("error") == code
}

pub fn is_bad_field(reply: scenarios.Reply, field: Str) -> Bool {
  reply.status() == 400 and reply.text_at("field") == field
}
