id,name,tank_gallons,opened,opening_gallons,k_factor
H1,Ames,250,2026-12-14,110,5
H2,Baptiste,250,2026-12-14,80,4
H3,Cyr,250,2026-12-14,240,5
H4,Dang,250,2026-12-14,200,6
H5,Eaton,250,2026-12-14,150,4.5
H6,Farah,250,2026-12-14,180,8
