time,firm,reader,event
2026-11-02T09:00:00Z,Abbott & Cole,ann,sign_in
2026-11-02T09:04:00Z,Abbott & Cole,ann,page
2026-11-02T09:10:00Z,Abbott & Cole,bob,sign_in
2026-11-02T09:14:00Z,Abbott & Cole,bob,page
2026-11-02T09:19:00Z,Abbott & Cole,bob,page
2026-11-02T09:20:00Z,Abbott & Cole,cy,refusal
2026-11-02T09:20:30Z,Abbott & Cole,cy,refusal
2026-11-02T09:21:00Z,Abbott & Cole,cy,refusal
2026-11-02T09:21:30Z,Abbott & Cole,cy,refusal
2026-11-02T09:22:00Z,Abbott & Cole,cy,refusal
2026-11-02T09:22:30Z,Abbott & Cole,cy,refusal
2026-11-02T09:23:00Z,Abbott & Cole,cy,refusal
2026-11-02T09:23:30Z,Abbott & Cole,cy,refusal
2026-11-02T09:24:00Z,Abbott & Cole,cy,refusal
2026-11-02T09:24:30Z,Abbott & Cole,cy,refusal
2026-11-02T09:27:00Z,Abbott & Cole,bob,page
2026-11-02T09:33:00Z,Abbott & Cole,bob,page
2026-11-02T09:34:00Z,Abbott & Cole,ann,timeout
2026-11-02T09:34:10Z,Abbott & Cole,cy,sign_in
2026-11-02T09:38:00Z,Abbott & Cole,cy,page
2026-11-02T09:40:00Z,Abbott & Cole,bob,sign_out
2026-11-02T09:44:10Z,Abbott & Cole,cy,sign_out
2026-11-02T10:00:00Z,"Birch, Dunn LLP",eve,sign_in
2026-11-02T10:04:00Z,"Birch, Dunn LLP",eve,page
2026-11-02T10:05:00Z,"Birch, Dunn LLP",fay,refusal
2026-11-02T10:06:00Z,"Birch, Dunn LLP",fay,refusal
2026-11-02T10:08:00Z,"Birch, Dunn LLP",eve,page
2026-11-02T10:12:00Z,"Birch, Dunn LLP",eve,page
2026-11-02T10:15:00Z,"Birch, Dunn LLP",eve,sign_out
2026-11-02T11:00:00Z,Abbott & Cole,ann,sign_in
2026-11-02T11:03:00Z,Abbott & Cole,ann,page
2026-11-02T11:25:00Z,Abbott & Cole,ann,page
2026-11-02T11:28:00Z,Abbott & Cole,ann,sign_out
2026-11-02T13:00:00Z,"Birch, Dunn LLP",fay,sign_in
2026-11-02T13:02:00Z,"Birch, Dunn LLP",fay,page
2026-11-02T14:00:00Z,Abbott & Cole,bob,refusal
