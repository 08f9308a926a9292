language,word,meanings
English,some-,specific known; specific unknown; irrealis; question; conditional
English,any-,question; conditional; indirect negation; direct negation; comparative; free choice
English,no-,direct negation
German,etwas,specific known; specific unknown; irrealis; question; conditional; indirect negation
German,irgend-,specific unknown; irrealis; question; conditional; indirect negation; comparative; free choice
German,je,question; conditional; indirect negation; comparative
German,jeder,indirect negation; comparative; free choice
German,n-,direct negation
Russian,кое-,specific known
Russian,-то,specific unknown; irrealis; question; conditional
Russian,-нибудь,irrealis; question; conditional
Russian,-либо,irrealis; question; conditional; indirect negation; comparative
Russian,бы то ни было,conditional; indirect negation; comparative
Russian,ни-,direct negation
Russian,угодно,comparative; free choice
Latin,-dam,specific known
Latin,ali-,specific unknown; irrealis; question; conditional
Latin,-quam,question; conditional; indirect negation; comparative
Latin,n-,direct negation
Latin,-vis,free choice
Italian,qualche,specific known; specific unknown; irrealis; question; conditional; indirect negation
Italian,nessuno,question; indirect negation; direct negation
Italian,-unque,comparative; free choice
Greek,κα-,specific known; specific unknown; irrealis; question; conditional
Greek,τίποτα,irrealis; question; conditional; indirect negation; direct negation
Greek,-δήποτε,conditional; indirect negation; comparative; free choice
Japanese,-か,specific known; specific unknown; irrealis; question; conditional
Japanese,-も,indirect negation; direct negation; comparative
Japanese,-でも,free choice
Finnish,eräs,specific known
Finnish,-kin,specific unknown; irrealis; question; conditional
Finnish,-kaan,question; conditional; indirect negation; direct negation; comparative
Finnish,hyvänsä,comparative; free choice
