// The body of each route that takes nothing but an optional note.
import json { Json }
import /src/core/units { Note }

pub data Remark { note: Note = "" }
pub Remark is Json
