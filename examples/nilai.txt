LINE  OPTION                   ARGUMENT           DESCRIPTION
   9  -k KELAS, --kelas=KELAS  required, line 9   Hanya siswa di kelas ini.
  12  -u URUTAN,               required, line 12  Urutkan daftar.
  14    --urut=URUTAN          required, line 14  choices: nama, nilai, absen (line 17)
  19  --warna[=KAPAN]          optional, line 19  Warnai nilai rendah.
                                                  choices: selalu (line 22), otomatis (line 24)
  28  -q, --diam                                  Jangan cetak judul.
  31  -v                                          Cetak versi.

3 disagreements with the usage summary:
  line 6: -V is in the summary, but isn't defined (line 31 defines -v)
  line 6: the summary has -k, but line 9 defines -k KELAS
  line 31: -v is defined, but isn't in the summary
