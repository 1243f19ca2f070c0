// Which files a version's entries stand for.
import io
import ./manifest { FileName, SourceName, is_folder }

// What a listed folder of the source held when the run first looked.
pub type Contents = files(List<FileName>) | failed(io.Error)

// `folders` has the contents of each entry that's a folder.
pub fn files_for(entries: [SourceName], folders: Map<SourceName, Contents>) -> List<FileName> {
  // No file is left out, none is added, and none is sent twice.
  claim if succeeds {
    every name: FileName {
      result.has(name) == any entry in entries { covers(entry, name, folders) }
    }
  }

  claim if succeeds {
    every later in 0..result.size {
      every earlier in 0..later { result[earlier] != result[later] }
    }
  }

  // A version is never sent without one of its folders, nor given up for any other reason.
  claim fails == any entry in entries {
    entry.ends_with("/") and folders.get(entry) is some(:failed(_))
  }

  var names = Set<FileName>()
  for entry in entries {
    if not is_folder(entry) {
      names.add(entry)
      continue
    }

    match folders[entry] {
      :files(below) => names.extend(below)
      :failed(e) => fail e
    }
  }

  names.keys()
}

spec fn covers(entry: SourceName, name: FileName, folders: Map<SourceName, Contents>) -> Bool {
  if entry.ends_with("/") {
    folders.get(entry) is some(:files(below)) and below.has(name)
  } else {
    entry == name
  }
}
