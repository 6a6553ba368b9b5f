name,type,length,several values,required,description,default
Object number,text,32,no,yes,,
Object type,term,100,no,yes,,
Display title,bilingual,500,no,yes,Shown in search results.,
Primary maker,text,60,no,no,,
Cultures,term,120,yes,no,,
Other names,text,200,yes,no,,
Production date,date,,no,no,,
Place of origin,text,120,no,no,,
Materials,term,80,yes,no,,
Height,decimal,10,no,no,In centimeters.,
Width,decimal,10,no,no,In centimeters.,
Public description,bilingual,,no,no,,
Ownership history,text,120,no,no,,
Credit line,text,250,no,yes,,
Acquisition date,date,,no,yes,,
Condition,term,40,no,no,,
Condition date,date,,no,no,,
Current location,text,60,no,yes,,Not yet inventoried
Holding institution,text,80,no,yes,,Musée du Portage
Rights statement,term,100,no,yes,Decides whether a picture can be put online.,
Access level,term,30,no,yes,"Public, staff only, or by the community's consent.",
Image description,bilingual,300,no,no,For people who use a screen reader.,
