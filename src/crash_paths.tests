// Everyday ways for a program to die, each with its innermost frame first.

pub const abort_path: List<Text> = [
  "__pthread_kill_implementation",
  "__pthread_kill_internal",
  "__GI___pthread_kill",
  "__GI_raise",
  "__GI_abort",
]

pub const assert_path: List<Text> = abort_path + ["__assert_fail_base", "__GI___assert_fail"]

pub const throw_path: List<Text> = abort_path + [
  "__gnu_cxx::__verbose_terminate_handler()",
  "__cxxabiv1::__terminate(void (*)())",
  "std::terminate()",
  "__cxa_throw",
]

pub const mac_path: List<Text> = [
  "__pthread_kill",
  "pthread_kill",
  "abort",
  "abort_message",
  "demangling_terminate_handler()",
  "_objc_terminate()",
  "std::__terminate(void (*)())",
  "__cxxabiv1::failed_throw(__cxxabiv1::__cxa_exception*)",
  "__cxa_throw",
]
