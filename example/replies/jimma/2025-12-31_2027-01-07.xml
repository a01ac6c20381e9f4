<?xml version="1.0" encoding="UTF-8"?>
<OAI-PMH xmlns="http://www.openarchives.org/OAI/2.0/"
  xmlns:oai_dc="http://www.openarchives.org/OAI/2.0/oai_dc/" xmlns:dc="http://purl.org/dc/elements/1.1/">
  <responseDate>2027-01-08T06:00:00Z</responseDate>
  <request verb="ListRecords" metadataPrefix="oai_dc" from="2025-12-31" until="2027-01-07">https://jimma.example/oai</request>
  <ListRecords>
    <record>
      <header><identifier>oai:jimma:1</identifier><datestamp>2026-02-11</datestamp></header>
      <metadata>
        <oai_dc:dc>
          <dc:title>Shade trees and cofee yield</dc:title>
          <dc:creator>Hanna Tesfaye</dc:creator>
          <dc:language>en</dc:language>
        </oai_dc:dc>
      </metadata>
    </record>
    <record>
      <header><identifier>oai:jimma:2</identifier><datestamp>2026-03-02</datestamp></header>
      <metadata>
        <oai_dc:dc>
          <dc:title>Malaria near irrigation schemes</dc:title>
          <dc:creator>Chaltu Gemechu</dc:creator>
          <dc:language>en</dc:language>
        </oai_dc:dc>
      </metadata>
    </record>
    <record>
      <header><identifier>oai:jimma:3</identifier><datestamp>2026-06-20</datestamp></header>
      <metadata>
        <oai_dc:dc>
          <dc:title>የጤፍ ምርታማነት ጥናት</dc:title>
          <dc:creator>አበበ በቀለ</dc:creator>
          <dc:language>am</dc:language>
        </oai_dc:dc>
      </metadata>
    </record>
  </ListRecords>
</OAI-PMH>
