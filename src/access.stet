// The only way to look inside a reader's private rows.
import server/http
import server/private_rows { Private, Reader }

// Who is asking. The field is private, so that handlers can't read a row themselves.
pub check Viewer { reader: Reader }

pub fn viewer_for(caller: http.SignedIn<Text>) -> Viewer {
  claim result.reader.owner == caller.id

  Viewer { reader: private_rows.read_as(caller.id) }
}

pub fn Viewer.id(self) -> Str { @reader.owner }

// Returns none if the row is someone else's.
pub fn Viewer.read<T: Copy>(self, stored: Private<T>) -> T? {
  claim (result is not none) == (stored.owner == @reader.owner)

  stored.read(@reader)
}
