// How a script, or a program that one runs, says which of its checks failed.

pub data WrongAnswer { title: Text }
pub data TooSlow { title: Text }
pub data TooLarge { title: Text, megabytes: Int }
