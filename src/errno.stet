// The kernel's errors that a diagnosis can explain, with Linux's numbers.

pub table Errno | number: Int {
  no_entry      | 2   // ENOENT
  io_error      | 5   // EIO
  too_big       | 7   // E2BIG
  bad_format    | 8   // ENOEXEC
  denied        | 13  // EACCES
  not_folder    | 20  // ENOTDIR
  invalid       | 22  // EINVAL
  text_busy     | 26  // ETXTBSY
  name_too_long | 36  // ENAMETOOLONG
  too_deep      | 40  // ELOOP
  bad_library   | 80  // ELIBBAD
}
