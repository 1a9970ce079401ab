// This lemma gives the size of a usual candidate's largest file once it's padded.
part of candidates

proof fn padded_file_adds_up(candidate: Candidate, archive: Archive, loose: Layout) {
  require every axis: Axis {
    cut = loose.cuts.at(axis)
    cut.size == archive.size.at(axis)
      and cut.chunk == min(candidate.chunk.at(axis), cut.size)
      and candidate.per_file.at(axis) <= cut.chunk_count()
  }

  spec slots = product(axis => candidate.per_file.at(axis))
  claim candidate.padded_file_bytes(archive, loose.precision)
    == if slots == 1 {
      loose.chunk_bytes()
    } else {
      slots * (loose.chunk_bytes() + index_entry_bytes) + checksum_bytes
    }

  full = Layout.fitted(archive.size, candidate.chunk, candidate.per_file, loose.precision, :padded)
  prove full.per_file() == candidate.per_file and full.chunk() == loose.chunk()
  products_multiply(axis => candidate.per_file.at(axis), axis => loose.cuts.at(axis).chunk)
}
