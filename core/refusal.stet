// Why a record was left out. A record that's refused changes nothing.
pub table Refusal         | reason: Str {
  malformed               | "the record's tag, size or time isn't valid"
  too_long                | "the record is longer than field_bytes and resource_bytes allow"
  time_went_back          | "the frame ends before the one before it"
  unknown_object          | "there's no object with that number"
  unknown_resource        | "there's no resource with that number, so it has to be sent first"
  too_many_objects        | "the scene is at its limit of objects"
  too_many_fields         | "the scene is at its limit of fields"
  too_many_field_bytes    | "the value would take the scene over its limit of field_bytes"
  too_many_resources      | "the scene is at its limit of resources"
  too_many_resource_bytes | "the contents would take the scene over its limit of resource_bytes"
}
