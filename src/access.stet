// Who may do what. Handlers ask these functions, and don't test the caller themselves.
import error
import server/http { MaybeStaff }
import ./state { database }

// The id of the member with this name.
pub fn member_id(_: http.Staff<Text>, name: Str) -> Text {
  error.found(database.members().by_name(name)).id
}

// The same, for a route that staff may use on anyone and others only on themselves.
pub fn own_or_managed_id(by: MaybeStaff<Text>, name: Str) -> Text {
  claim if succeeds and by.staff is none { result == by.caller.id }

  if by.staff is some(staff) { return member_id(staff, name) }
  if database.members().by_name(name)?.id != by.caller.id { fail error.forbidden() }
  by.caller.id
}
