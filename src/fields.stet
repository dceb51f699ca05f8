// A request's field may be left out, be null or have a value. A `T??` tells those three apart, and
// every one is read by a function here. Where a null counts as left out, a field is just a `T?`.
import error

// For a field that a null clears, and that has to be sent.
pub fn required<T>(name: Str, take field: T??) -> T? { error.check_field(name, field, "is needed") }

// For a field that a null clears, and that stays as it is if it's left out.
pub fn or_current<T>(take field: T??, take current: T?) -> T? {
  if take field is some(sent) { sent } else { current }
}

// For a field that can't be cleared. Returns none if it's left out.
pub fn not_null<T>(name: Str, take field: T??) -> T? {
  error.check_field(name, try field, "is null")
}

// Returns none if the field is left out or null.
pub fn value<T>(take field: T??) -> T? { try field }
