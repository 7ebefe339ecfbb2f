import ./budget { TooManyFindings }
import ./manual

const nilai: [u8] = embed "../examples/nilai.1"

fn suggested(line: Str, page: [u8]) -> Text { for_line(line, manual.read(page).options).join(" ") }
fn for_nilai(line: Str) -> Text { suggested(line, nilai) }

test for_nilai {
  "nilai --"                    => "--diam --kelas= --urut= --warna --warna="
  "nilai -qu "                  => "absen nama nilai"
  "nilai -k -- --urut=n"        => "--urut=nama --urut=nilai"
  "nilai --warna "              => ""
  `nilai -k '7 -- A' --urut "n` => "nama nilai"
  "nilai -"                     => "--diam --kelas= --urut= --warna --warna= -k -q -u -v"
  "nilai --urut"                => "--urut="
  "nilai --urut="               => "--urut=absen --urut=nama --urut=nilai"
  "nilai --kelas="              => ""
  "nilai --warna=s"             => "--warna=selalu"
  "nilai -un"                   => ""
  "nilai -u N"                  => ""
  "nilai -u -"                  => ""
  "nilai -k -u "                => ""
  "nilai -ku "                  => ""
  "nilai -uu "                  => ""
  "nilai -Vu "                  => ""
  "nilai -- -"                  => ""
  "nilai -- -u "                => ""
  "nilai - --d"                 => "--diam"
  "nilai --rahasia"             => ""
  "nilai "                      => ""
  "--"                          => ""
  "-u "                         => ""
  "-- --d"                      => "--diam"
}

const repeats = `
  .TH X 1
  .SH OPTIONS
  .TP
  \fB\-\-time\fR
  Show the time.
  .TP
  \fB\-\-time\fR={atime|ctime}
  Show that time.
  .TP
  \fB\-\-time\-style\fR=\fISTYLE\fR
  Show times in this style.
  .TP
  \fB\-\-Timer\fR
  Start a timer.
  .TP
  \fB\-O\fR\fILEVEL\fR
  Optimize.
  \fILEVEL\fR is one of \fBsize\fR, \fBspeed\fR or \fBnone\fR.
  .TP
  \fB\-Ofast\fR
  Optimize for all it is worth.
  `

fn for_repeats(line: Str) -> Text { suggested(line, repeats) }

test for_repeats {
  "x --time --ti" => "--time --time-style= --time="
  "x -O"          => "-O -Ofast -Onone -Osize -Ospeed"
  "x -Os"         => "-Osize -Ospeed"
  "x -O "         => ""
  "x --time "     => ""
  "x --time=a"    => "--time=atime"
}

test "an optional argument is the next word only if that has no hyphen" {
  page = ".SH OPTIONS\n.IP \"-é [on|off]\"\nx\n.IP -?\nx"
  expect suggested("x -?é o", page) == "off on"
  expect suggested("x -é -", page) == "-? -é"
  expect suggested("x -é -- -", page) == ""
}

test "a long spelling isn't repeated without end" {
  name = "--{"n".repeat(20_000)}"
  page = ".SH OPTIONS\n.TP\n{name}=\{{List.filled_by(1000, at => "v{at}").join("|")}}\nx"
  expect suggested("x {name}=v999", page) == "{name}=v999"
  expect suggested("x {name}=", page) fails TooManyFindings {}
}
