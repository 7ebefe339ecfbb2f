.TH NILAI 1
.SH NAMA
nilai \- mencetak nilai siswa
.SH RINGKASAN
.B nilai
[\fB\-qV\fR] [\fB\-k\fR] [\fB\-u\fR \fIURUTAN\fR] [\fB\-\-warna\fR[=\fIKAPAN\fR]] \fIberkas\fR
.SH PILIHAN
.TP
.BR \-k ", " \-\-kelas =\fIKELAS\fR
Hanya siswa di kelas ini. Lihat juga \fB\-\-semua\fR di \fBrapor\fR(1).
.TP
.BI \-u " URUTAN"
.TQ
.BI \-\-urut= URUTAN
Urutkan daftar.
.I URUTAN
dapat berupa \fBnama\fR, \fBnilai\fR atau \fBabsen\fR.
.TP
\fB\-\-warna\fR[=\fIKAPAN\fR]
Warnai nilai rendah.
.RS
.IP \fBselalu\fR
Bahkan di dalam pipa.
.IP \fBotomatis\fR
Hanya di terminal.
.RE
.TP
.BR \-q ", " \-\-diam
Jangan cetak judul.
.TP
.B \-v
Cetak versi.
.SH CONTOH
.TP
.B \-\-rahasia
Contoh ini tidak mendefinisikan apa pun.
