// Adding, moving and removing the song's places.
import widgets/toasts
import ../rules/score { Section }
import ../rules/song { most_places }
import ./studio

pub fn add(section: Section) {
  var order = copy studio.music.song
  if order.add(section) { return studio.change(it => it.song = copy order) }
  toasts.show("A song has {most_places} places at most. Remove one to make room.")
}

pub fn remove(id: Int) {
  var order = copy studio.music.song
  at = order.places.find_where(it => it.id == id) else return
  if order.remove(at) { return studio.change(it => it.song = copy order) }
  toasts.show("A song needs at least one place. Add another before you remove this one.")
}

pub fn move(from: Size, to: Size) { studio.change(it => it.song.move(from, to)) }
