// Why a file that the user named can't be used. A command that's refused prints no results and
// changes no file.
import cli

pub data Refusal { file: cli.File, reason: LogLine }
