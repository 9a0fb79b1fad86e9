// Filing more copies doesn't change where the earlier ones stand in their lines of descent.
part of archive

pub proof fn descent_is_kept(copies: [Letter], more: [Letter]) {
  require copies.is_prefix_of(more)

  claim every id in 0..copies.size { generation(more, id) == generation(copies, id) }
  claim every id in 0..copies.size { source_of(more, id) == source_of(copies, id) }
}
