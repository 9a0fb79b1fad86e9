// Sentences for the other tests.
import ./sentence { Sentence, SentenceId }

pub fn line(serial: Int, text: Str) -> Sentence {
  Sentence { id: SentenceId { generation: 0, serial }, kind: :promise, phrases: [:fixed(text)] }
}
