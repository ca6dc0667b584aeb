// What an ignore rule is, and what it matches. rules_file.stet reads and writes them.
import ./groups { Signature }
import ./patterns { fits, is_covered }

// Three patterns, in which * matches any text, ? one character, and \ makes the next one literal.
pub data Rule { file: Text, code: Text, message: Text }

// What the rules file holds, in its order.
pub data Loaded { rules: List<Rule> = [], blockers: List<Signature> = [] }

// Each pattern has to fit all of its own field.
pub spec fn Rule.describes(self, signature: Signature) -> Bool {
  fits(@file, signature.file) and fits(@code, signature.code) and fits(@message, signature.message)
}

pub fn Rule.matches(self, signature: Signature) -> Bool {
  claim if is_covered(@file, signature.file)
      and is_covered(@code, signature.code)
      and is_covered(@message, signature.message) {
    result == @describes(signature)
  }

  patterns.matches(@code, signature.code)
    and patterns.matches(@file, signature.file)
    and patterns.matches(@message, signature.message)
}

// A rule with a line break in a pattern, or a space at either end of one, wouldn't read back.
pub spec fn Rule.can_be_written(self) -> Bool {
  is_one_line(@file) and is_one_line(@code) and is_one_line(@message)
}

pub spec fn is_one_line(pattern: [u8]) -> Bool {
  not pattern.has('\n') and pattern.trim() == pattern
}
