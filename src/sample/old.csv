name,type,length,several values,required,description,example
Accession number,text,20,no,yes,"Year, lot and item. Painted on the object.",1974.12.3a-b
Object name,term,60,no,yes,From Nomenclature for Museum Cataloging.,Sash
Title,bilingual,250,no,no,,Ice Bridge at Québec / Le pont de glace à Québec
Makers,text,80,yes,no,"Everyone who had a hand in it, with their role.","Élise Brousseau (weaver)
Marie-Ange Gaudet (dyer)
Atelier Saint-Jacques (finisher)"
Culture,term,80,yes,no,The nation or community in its own words.,"Métis
Anishinaabe"
Name in original language,text,120,yes,no,"As given by the community, in its own script.","ᐅᓗ
ulu"
Date made,text,40,no,no,Often a range or an estimate.,c. 1885–1890
Town made,text,60,no,no,,L'Assomption
Province made,term,40,no,no,,Québec
Materials,term,40,yes,no,,"wool
glass beads
indigo dye"
Height (cm),decimal,8,no,no,,18.5
Width (cm),decimal,8,no,no,,243.75
Description,bilingual,,no,no,,"Finger-woven sash in the lightning pattern / Ceinture tissée aux doigts, à motif d'éclairs"
Provenance,text,,no,no,Who owned it before the museum did.,"Made for the fur trader Alexis Lépine; by descent to his granddaughter Rose Lépine of St. Boniface, who wore it at the winter festival until 1971; given by her estate, 1974."
Credit line,text,200,no,yes,,Gift of the estate of Rose Lépine
Acquired on,date,,no,yes,,1974-05-21
Condition,term,20,no,no,,Fair
Last inspected,datetime,,no,no,,2019-11-04 14:30:00
Storage location,text,30,no,no,Blank while an object is on loan.,"Vault B, bay 12, drawer 4"
Cultural care notes,text,,no,no,Handling and display protocols agreed with the community.,Not to be displayed or photographed without the family's consent.
Insurance value,decimal,12,no,no,,12500.00
Negative number,text,12,yes,no,The film negatives were scanned in 2009.,N-74-0312
Card drawer,integer,3,no,no,Where the paper catalog card was filed.,41
