language,word,meanings
Danish,træ,tree; wood
Danish,brænde,firewood
Danish,skov,small forest; large forest
Danish,pind,stick
Danish,ild,fire
English,tree,tree
English,wood,wood; firewood; small forest
English,forest,large forest
English,stick,stick
English,fire,fire
French,arbre,tree
French,bois,wood; firewood; small forest
French,forêt,large forest
French,bâton,stick
French,feu,fire
German,Baum,tree
German,Holz,wood; firewood
German,Wald,small forest; large forest
German,Stock,stick
German,Feuer,fire
Hungarian,fa,tree; wood; firewood
Hungarian,erdő,small forest; large forest
Hungarian,bot,stick
Hungarian,tűz,fire
Russian,дерево,tree; wood
Russian,дрова,firewood
Russian,лес,wood; small forest; large forest
Russian,палка,stick
Russian,огонь,fire
Spanish,árbol,tree
Spanish,madera,wood
Spanish,palo,tree; wood; stick
Spanish,leña,firewood
Spanish,bosque,small forest; large forest
Spanish,fuego,fire
Warlpiri,watiya,tree; wood; stick
Warlpiri,warlu,fire; firewood
