// The kernel's errors that a diagnosis can explain, with Linux's numbers.

pub table Errno | number: Int {
  no_entry      | 2   // ENOENT
  too_big       | 7   // E2BIG
  bad_format    | 8   // ENOEXEC
  denied        | 13  // EACCES
}
