// The lemmas that the reader's proofs use.

part of reader

pub proof fn later_bytes_change_nothing<R: Wire>(
  reader: Reader<R>,
  layout: Layout,
  stream: [u8],
  later: [u8],
) {
  spec outcome = reader.decoder.outcome(layout, stream)
  claim outcome is :unfinished
    or reader.decoder.outcome(layout, stream + later) == followed_by(outcome, later)

  outcome_is_final(reader.decoder, layout, stream, later)
}

pub proof fn fresh_reader_parses<R: Wire>(reader: Reader<R>, layout: Layout, stream: [u8]) {
  claim if reader.decoder.is_fresh() {
    reader.decoder.outcome(layout, stream) == parse(layout, stream)
  }
}
