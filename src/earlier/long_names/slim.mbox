From office@example.org Mon Jan  4 09:00:00 2010
X-Detacher-Notes: 1
From: office@example.org
Subject: Plan
MIME-Version: 1.0
Content-Type: multipart/mixed;
 boundary="=_b0_"

preamble
--=_b0_
Content-Type: text/plain
Content-Transfer-Encoding: 7bit

Hello

--=_b0_
X-Detacher-Was-Content-Type: text/csv
X-Detacher-Was-Content-Transfer-Encoding: base64
X-Detacher-Was-Content-Disposition: attachment; filename="plan.csv"
X-Detacher-Recipe:
 hBpUKV35rD62WCDQ39NssbvowoOwN/79I++lWXjBfGS/1ZFowYnXroBbQFhJcGxhbi41N2YyYWZl
 YWNlOGNiOTgxOThkZjUyMGMzNDlmNThmMDI2YWFkOWU1YjdmYmJkM2M0MGE4NmNkZmE0Mzg4ZTc1
 LmNzdlggV/Kv6s6MuYGY31IMNJ9Y8Caq2eW3+708QKhs36Q4jnWDfErXn1qnYIRqFrFXC2+Y+0AA
 wPSeGExA
Content-Type: text/plain; charset=utf-8
Content-Transfer-Encoding: 8bit

[The attachment "plan.csv" (2,260 bytes) was moved to plan.57f2afeace8cb98198df520c349f58f026aad9e5b7fbbd3c40a86cdfa4388e75.csv]

--=_b0_--

