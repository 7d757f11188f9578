0.916 s  host ffffffff3e14820b  rtc asked for fffffffffffff530, sees fffffffffffff530
1.104 s  host ffffffff5fd00121  x86 asked for fffffffef0cc8281, sees fffffffef0cc8281
1.302 s  host ffffffff8333e8db  arm asked for ffffffffff338840, sees ffffffffff338840
1.831 s  host ffffffffe1ca061a  rtc asked for 0000000000006a60, sees 0000000000006a60
2.208 s  host 000000002540be42  x86 asked for ffffffff8ec04d02, sees ffffffff8ec04d02
2.604 s  host 000000006c088deb  arm asked for 0000000000b10080, sees 0000000000b10080
2.747 s  host 00000000857f8a2a  rtc asked for 000000000000df90, sees 000000000000df90
3.313 s  host 00000000eab17b63  x86 asked for 000000002cb41783, sees 000000002cb41783
3.662 s  host 0000000129350e39  rtc asked for 00000000000154c0, sees 00000000000154c0
3.906 s  host 0000000154dd32fb  arm asked for 00000000022e78c0, sees 00000000022e78c0
