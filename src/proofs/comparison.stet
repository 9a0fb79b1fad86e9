// Why a copy's credits name just the people who changed a sentence.
part of comparison

proof fn credits_show_changes(archive: Archive, id: CopyId, subject: SentenceId) {
  require id < archive.copies.size

  claim every credit in archive.credits(id) {
    if credit.change.subject() == subject {
      descends_from(archive.copies, id, credit.copy_id)
        and is_changed_in(archive.copies, credit.copy_id, subject)
        and archive.copies[credit.copy_id].copyist == credit.copyist
    }
  } by {
    changes_show_subject(archive, credit.copy_id, subject)
  }

  claim every at in 0..archive.copies.size {
    if descends_from(archive.copies, id, at) and is_changed_in(archive.copies, at, subject) {
      any credit in archive.credits(id) {
        credit.copy_id == at and credit.change.subject() == subject
      }
    }
  } by {
    change_is_credited(archive, id, at, subject)
  }
}

proof fn change_is_credited(archive: Archive, id: CopyId, at: CopyId, subject: SentenceId) {
  require id < archive.copies.size, at < archive.copies.size

  claim if descends_from(archive.copies, id, at) and is_changed_in(archive.copies, at, subject) {
    any credit in archive.credits(id) {
      credit.copy_id == at and credit.change.subject() == subject
    }
  }

  if not descends_from(archive.copies, id, at) { return }
  changes_show_subject(archive, at, subject)
  prove every change in archive.changes_in(at) {
    archive.credits(id).has(Credit { copy_id: at, copyist: archive.copies[at].copyist, change })
  }
}

proof fn changes_show_subject(archive: Archive, id: CopyId, subject: SentenceId) {
  require id < archive.copies.size

  claim is_changed_in(archive.copies, id, subject)
    == any change in archive.changes_in(id) { change.subject() == subject }
}
