// Terms for the files in a folder, which several modules share.
import system { FsError }

// How a read fails at a bad sector. The system has no more exact reason for an input/output error.
pub const read_error = FsError.other

// Returns the folder that a path is in, which is "" for a name at the top.
pub fn parent_of(path: Str) -> Str { path[..path.find_last('/') else 0] }

// Returns a path's last name.
pub fn name_of(path: Str) -> Str { path.cut_last('/').1 else path }
