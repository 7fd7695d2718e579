// Why a description can't be read. Clients are sent the case's name, which README.md explains.
pub type Problem =
  | unknown_word
  | bad_fraction
  | bad_section
  | bad_township
  | bad_grammar
  | bad_exception
  | no_township
  | no_section
  | ambiguous
  | too_fine
  | too_complex
