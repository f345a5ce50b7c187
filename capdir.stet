// A file tree in memory, for giving untrusted code one folder and nothing more.

pub module
