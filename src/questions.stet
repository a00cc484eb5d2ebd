// What a network will be asked, which it needs to know in advance.
import ./rain { Window }

// A window that will be asked about needn't be among `windows` if no report starts or ends inside
// it. It then adds only to `unlisted_count`, which can be rough, since it's only used to choose the
// quicker search.
pub data Questions { windows: List<Window>, unlisted_count: Int = 0 }

pub fn Questions.count(self) -> Int { @windows.size + @unlisted_count }
