// Which files a version's entries stand for.
import io
import ./manifest { FileName, SourceName }

// What a listed folder of the source held when the run began.
pub type Contents = files(List<FileName>) | failed(io.Error)

// `folders` has the contents of each entry that's a folder.
pub fn files_for(entries: [SourceName], folders: Map<SourceName, Contents>) -> List<FileName> {
  var names = Set<FileName>()
  for entry in entries {
    if FileName.of(entry) is some(name) {
      names.add(name)
      continue
    }

    match folders[entry] {
      :files(below) => names.extend(below)
      :failed(e) => fail e
    }
  }

  names.keys()
}
