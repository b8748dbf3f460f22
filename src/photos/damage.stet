// A file that's too damaged to tell its picture from the rest. One that's cut off fails with a
// `cursor.Error` instead.
pub data Damaged {}
